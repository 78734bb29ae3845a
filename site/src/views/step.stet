// One numbered step of the working.
pub view Step(number: Int, title: Str, children: view(), ...section) {
  <section class="step" aria-label={title} ...>
    <h2><span class="step-number">"{number}"</span> {title}</h2>
    children()
  </section>
}
