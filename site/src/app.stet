import widgets/toasts
import widgets/tooltips
import ./session
import ./views/board { Board }
import ./views/desk { Desk }
import ./views/hand { Hand }
import ./views/masthead { Masthead }
import ./views/poll { Poll }
import ./views/two_towns { TwoTowns }

view Page() {
  <div class="page light">
    <Masthead/>
    <main>
      <div class="column"><Hand/><Poll/><Desk/></div>
      <div class="map"><Board/></div>
      <div class="column"><TwoTowns outcome={session.outcome}/></div>
    </main>
    <toasts.ToastList/>
    <tooltips.Tooltips/>
  </div>
}
