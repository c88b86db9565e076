import icons { Icon }
import ./views/side_view { SideView }
import ./views/yard_view { YardView }

view Page() {
  <div class="planner">
    <header class="top-bar">
      <h1><Icon name={icons.fence}/>"Fence Posts on a Slope"</h1>
    </header>
    <main>
      <YardView/>
      <SideView/>
    </main>
  </div>
}
