import ../form
import ../rules/calendar { coming_weeks }
import ./wording { week_title }

pub view Banner() {
  <header class="banner" id="top">
    <Mountains/>
    <div class="content">
      <hgroup>
        <p>"Val Marmotte children’s ski club"</p>
        <h1>"Family registration"</h1>
      </hgroup>
      <WeekPicker/>
    </div>
  </header>
}

view WeekPicker() {
  live coming = coming_weeks(form.today)

  // A form that was saved some time ago may be for a week that's no longer on offer.
  live weeks = if @coming.has(form.family.week) { @coming } else { [form.family.week] + @coming }

  <label>
    "Your week"
    <select value={form.family.week} on.change={form.change(it => it.week = value)}>
      for monday in @weeks key monday.day_number() {
        <option value="{monday}">{week_title(monday)}</option>
      }
    </select>
  </label>
}

view Mountains() {
  <svg viewBox="0 0 1600 200" preserveAspectRatio="xMidYMax slice" aria-hidden="true">
    <circle class="sun" cx="1010" cy="58" r="26"/>
    <path
      class="far"
      d="M0 170 110 130l90 24 130-16 120 20 150-44 70 22 120-92 90 74 50-30 80 44 110-62 90 56 120-84 110 80 60-30 100 48v60H0z"
    />
    <path
      class="cap"
      d="m790 44-47 36 28-6 14 14 16-16 30 6zM1330 42l-50 35 30-5 16 14 14-16 34 4zM1120 70l-40 23 26-2 14 10 10-10 26 1z"
    />
    <path
      class="near"
      d="M0 184l240-16 260 10 190-28 110 18 120-44 130 40 150-22 170 24 110-36 120 30v40H0z"
    />
    <path class="cable" d="M640 176 1120 72"/>
    for x in [760, 880, 1000] {
      <g class="cabin" transform="translate({x} {176 - (x - 640) * 104 / 480})">
        <path class="cable" d="M0 0v8"/>
        <rect x="-8" y="8" width="16" height="15" rx="4"/>
        <rect class="cap" x="-5" y="11" width="10" height="5" rx="1"/>
      </g>
    }
    <path class="snow" d="M0 190c260-18 420 6 720-2s560-22 880-4v18H0z"/>
  </svg>
}
