import widgets/dialog
import widgets/toasts
import ./dialogs
import ./keyboard
import ./session
import ./shelf
import ./views/board { Board }
import ./views/desk { Desk }
import ./views/gazette { Gazette }
import ./views/goals { CommissionPanel }
import ./views/hand { Hand }
import ./views/help { Help }
import ./views/link_to_copy { LinkToCopy }
import ./views/masthead { Masthead }
import ./views/my_towns { MyTowns }
import ./views/new_town { NewTown }
import ./views/notices { Notices }
import ./views/poll { Poll }
import ./views/report { Report }
import ./views/timeline_bar { TimelineBar }
import ./views/tips { Tips }
import ./views/two_towns { TwoTowns }

// Only the shelf writes to the browser's storage, and it deletes a game only once the player
// agrees.
claim never uses Storage.set except [shelf.save]
claim before shelf.delete(_) { dialog.confirm returned true }

view Page() {
  <div class="page light" on.keydown={keyboard.press(event)}>
    <Masthead/>
    <main>
      <div class="column"><Hand/><Poll/><Desk/></div>
      <div class="map"><Notices/><Board/><TimelineBar/></div>
      <div class="column"><CommissionPanel/><TwoTowns outcome={session.outcome}/></div>
    </main>
    if dialogs.showing is some(showing) {
      match showing {
        :gazette(index) => <Gazette index={index} on.close={dialogs.close()}/>
        :report => <Report on.close={dialogs.close()}/>
        :link(address) => <LinkToCopy address={address} on.close={dialogs.close()}/>
        :help => <Help on.close={dialogs.close()}/>
        :my_towns => <MyTowns on.close={dialogs.close()}/>
        :new_town => <NewTown on.close={dialogs.close()}/>
      }
    }
    <dialog.ConfirmDialog/>
    <toasts.ToastList/>
    <Tips/>
  </div>
}
