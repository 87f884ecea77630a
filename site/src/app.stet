// A family's registration for a week at a children's ski club.
import site
import ./views/banner { Banner }
import ./views/children { Children }

const config = site.Config { base: "./" }

view Page() {
  <Banner/>
  <main><Children/></main>
}
