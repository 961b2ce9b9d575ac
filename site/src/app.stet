// The frame around the screens. The address names the screen, so Back and reloading both work.
import icons { Icon }
import site
import widgets/toasts
import ./screens/outlook_screen { OutlookScreen }

const config = site.Config { base: "./" }

view Page() {
  <div class="shell">
    <header>
      <a class="brand" href="?screen=outlook"><Icon name={icons.droplet}/>"Island Cistern Log"</a>
    </header>
    <main class="flow"><OutlookScreen/></main>
    <toasts.ToastList/>
  </div>
}
