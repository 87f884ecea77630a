// A family's registration for a week at a children's ski club.
import icons { Icon }
import site
import widgets/tabs
import widgets/toasts { ToastList }
import widgets/tooltips { Tooltips }
import ./form
import ./rules/family { Family }
import ./views/adults { Adults }
import ./views/banner { Banner }
import ./views/booking { Booking }
import ./views/children { Children }
import ./views/pickups { Pickups }
import ./views/printing { Printing }
import ./views/steps { StepButtons, StepTabs }
import ./views/welcome { Welcome }

const config = site.Config { base: "./" }

view Page() {
  live is_welcome = form.family.is_empty() and steps.current == :children

  <Banner/>
  <main on.focusin={form.begin_entry()}>
    <Toolbar/>
    if form.is_unreadable {
      <p class="alert warning" role="alert">
        "The form that was saved in this browser couldn’t be read, so this one starts empty."
      </p>
    }
    if form.family.date_of(:friday) < form.today {
      <p class="alert warning" role="alert">
        "This form is for a week that’s over. Pick another at the top, and check the groups again."
      </p>
    }
    <tabs.Panel id="steps">
      match steps.current {
        :children => if @is_welcome { <Welcome/> } else { <Children/> }
        :sessions => <Booking/>
        :adults => <Adults/>
        :pickups => <Pickups/>
        :print => <Printing/>
      }
    </tabs.Panel>
    if not @is_welcome { <StepButtons/> }
  </main>
  <ToastList/>
  <Tooltips/>
}

view Toolbar() {
  <div class="toolbar">
    <StepTabs/>
    <div class="tools end">
      <button
        class="ghost icon"
        aria-label="Undo the last change"
        data-tip="Undo"
        disabled={not form.can_undo}
        on.click={form.undo()}
      >
        <Icon name={icons.undo_2}/>
      </button>
      <button
        class="ghost icon"
        aria-label="Redo"
        data-tip="Redo"
        disabled={not form.can_redo}
        on.click={form.redo()}
      >
        <Icon name={icons.redo_2}/>
      </button>
      <button class="ghost" disabled={form.family.is_empty()} on.click={start_over()}>
        "Start over"
      </button>
    </div>
  </div>
}

fn start_over() {
  form.change_and_announce("The form was cleared.", it => it = Family { week: it.week })
  steps.open(:children)
}
