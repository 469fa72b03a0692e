// The report's sentences. They're paragraphs and lists under headings, so that a screen reader can
// read straight through or jump from one shelf to the next.
import icons { Icon }
import ../../src/findings { Findings, ShelfFindings }

pub view MixUps(findings: Findings) {
  if not findings.mix_ups.is_empty() {
    <section class="notice mix-ups">
      <h2><Icon name={icons.hand}/>"Check before you use these"</h2>
      <ul class="sentences">
        for warning in findings.mix_ups { <li>{warning}</li> }
      </ul>
    </section>
  }
}

pub view ShelfByShelf(findings: Findings, after_shelf: view(ShelfFindings)) {
  if not findings.shelves.is_empty() {
    <section class="by-shelf">
      <h2>"Shelf by shelf"</h2>
      for shelf in findings.shelves {
        <div>
          <h3>{shelf.name}</h3>
          <ul class="sentences">
            for i, sentence in shelf.sentences key i { <li>{sentence}</li> }
          </ul>
          <p class="muted">{shelf.order}</p>
          after_shelf(shelf)
        </div>
      }
    </section>
  }
}
