// The bar along the top of every screen.
import widgets/tooltips

pub view Frame(children: view()) {
  <header class="top-bar">
    <a class="name" href="/"><img src="/icon.svg" alt=""/>"Sail or Stay Ashore"</a>
  </header>
  children()
  <tooltips.Tooltips/>
}
