// One numbered part of the form.
pub view Stage(number: Int, title: Str, hint: Str, children: view(), ...section) {
  <section ...>
    <header>
      <span class="numeral" aria-hidden="true">"{number}"</span>
      <h2>{title}</h2>
      <p>{hint}</p>
    </header>
    children()
  </section>
}
