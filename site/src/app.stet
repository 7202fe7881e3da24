import widgets/toasts
import ./views/stage { Stage }
import ./views/transport { Transport }

view Page() {
  <div class="app dark">
    <Transport/>
    <main><Stage/></main>
    <toasts.ToastList/>
  </div>
}
