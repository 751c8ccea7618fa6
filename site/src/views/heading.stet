// The top of the catalog and of the ledger: a title, a line under it, and a row of switches.
pub view Heading<Choice: Equal + Copy + Owned>(
  title: Str,
  children: view(),
  switches_label: Str,
  choices: [Choice],
  label: view(Choice),
  edit chosen: Choice,
) {
  <header class="page-heading">
    <hgroup><h2>{title}</h2>children()</hgroup>
    <div class="segmented" role="group" aria-label={switches_label}>
      for place, choice in choices key place {
        <button aria-pressed={@chosen == choice} on.click={@chosen = choice}>label(choice)</button>
      }
    </div>
  </header>
}
