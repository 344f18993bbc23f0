// What's round every screen.
import router
import widgets/toasts

pub view Layout(children: view()) {
  live section = router.segments().first() else ""

  <header>
    <a class="name" href="/"><img src="/icon.svg" alt=""/><span>"Thread Around the Dots"</span></a>
    <nav>
      <a href="/patterns" aria-current={if @section == "patterns" { "page" }}>
        "Patterns"
      </a>
      <a href="/gallery" aria-current={if @section == "gallery" { "page" }}>
        "Gallery"
      </a>
    </nav>
  </header>
  children()
  <toasts.ToastList/>
}

pub view NotFound() {
  <title>"Not found · Thread Around the Dots"</title>
  <main class="shelf">
    <h1>"This thread leads nowhere"</h1>
    <p>"There's no board at this address. " <a href="/patterns">"Choose a pattern"</a></p>
  </main>
}
