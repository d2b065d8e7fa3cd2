// The bar along the top of every screen.

pub view Frame(children: view()) {
  <header class="top-bar">
    <a class="name" href="/"><img src="/icon.svg" alt=""/>"Sail or Stay Ashore"</a>
  </header>
  children()
}
