// A family's registration for a week at a children's ski club.
import site
import widgets/tabs
import ./views/adults { Adults }
import ./views/banner { Banner }
import ./views/booking { Booking }
import ./views/children { Children }
import ./views/steps { StepButtons, StepTabs }

const config = site.Config { base: "./" }

view Page() {
  <Banner/>
  <main>
    <div class="toolbar"><StepTabs/></div>
    <tabs.Panel id="steps">
      match steps.current {
        :children => <Children/>
        :sessions => <Booking/>
        :adults => <Adults/>
      }
    </tabs.Panel>
    <StepButtons/>
  </main>
}
