// Explains the jargon to a newcomer.

pub view Glossary() {
  <section aria-labelledby="glossary">
    <h3 id="glossary" class="kicker">"New to the studio?"</h3>
    <dl>
      <Entry term="Back-timing">
        "Counting back from the news. The clock shows minutes and seconds past the hour, so the news is at 60:00, and it waits for nobody."
      </Entry>
      <Entry term="Links, idents and trails">
        "A link is you talking. The ident is the jingle that names the station, and a trail advertises another show."
      </Entry>
      <Entry term="Crossfade">
        "One item comes in while the one before is still fading out, so for a few seconds both are playing."
      </Entry>
    </dl>
  </section>
}

view Entry(term: Str, children: view()) {
  <div><dt>{term}</dt><dd>children()</dd></div>
}
