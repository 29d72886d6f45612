import widgets/toasts
import ./views/board { Board }

view Page() {
  <main class="light">
    <div style.width="860px"><Board/></div>
    <toasts.ToastList/>
  </main>
}
