import site
import widgets/toasts
import ./screens/essays { Essays }

const config = site.Config { base: "./" }

view Page() {
  <div class="shell">
    <header>
      <span class="brand">
        <img src="icon.svg" alt="" width="26" height="26"/>"The Better of Two Essays"
      </span>
    </header>
    <main class="flow"><Essays/></main>
    <toasts.ToastList/>
  </div>
}
