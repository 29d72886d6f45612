import widgets/toasts
import ./views/board { Board }
import ./views/desk { Desk }
import ./views/hand { Hand }
import ./views/masthead { Masthead }
import ./views/poll { Poll }

view Page() {
  <div class="page light">
    <Masthead/>
    <main>
      <div class="column"><Hand/><Poll/><Desk/></div>
      <div class="map"><Board/></div>
      <div class="column"></div>
    </main>
    <toasts.ToastList/>
  </div>
}
