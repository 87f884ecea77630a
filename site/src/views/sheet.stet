// The frame that the registration and the daily lists are both printed in.
import ../rules/family { Family }
import ./wording { week_title }

pub view Sheet(title: Str, family: Family, children: view()) {
  <article class="panel sheet light" aria-label={title}>
    <header>
      <hgroup>
        <p>"Val Marmotte children’s ski club"</p>
        <h3>{title}</h3>
      </hgroup>
      <strong class="end">{week_title(family.week)}</strong>
    </header>
    children()
  </article>
}
