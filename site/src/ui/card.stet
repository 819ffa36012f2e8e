// The card about what the gardener has picked.
import icons { Icon }
import ../books/account { Flow }
import ../books/statement { Statement }
import ../wording { tree_names }
import ./inspector { Reading }

pub view Card() {
  if inspector.reading is some(reading) {
    <section class="inspection panel" aria-label={title(reading)}>
      <header>
        <h2>{title(reading)}</h2>
        <button class="ghost small" on.click={inspector.close()}>
          <Icon name={icons.x}/>"Close"
        </button>
      </header>
      match reading {
        :tree(_, books) => <TreeFigures books={books}/>
      }
    </section>
  }

  // This has no figures in it, so a screen reader hears it just once.
  <p class="sr-only" role="status">
    if inspector.reading is some(reading) {
      "{title(reading)}. Its card is open, and Escape closes it."
    }
  </p>
}

fn title(reading: Reading) -> Text {
  match reading {
    :tree(tree, _) => "{tree_names[Int(tree)]}'s books"
  }
}

view TreeFigures(books: Statement) {
  <dl>
    <Row label="Began with"><Grains count={books.began_with}/></Row>
    <Row label="Bought"><Exchange flow={books.turnover.bought}/></Row>
    <Row label="Sold"><Exchange flow={books.turnover.sold}/></Row>
    <Row label="Spilled on it"><Grains count={books.spilled}/></Row>
    <Row label="Dropped">
      "{wording.counted(books.almonds_dropped, "almond")} with " <Grains count={books.dropped}/>
    </Row>
    <Row label="Holds now"><Grains count={books.held}/></Row>
  </dl>
}

view Row(label: Str, children: view()) {
  <div><dt>{label}</dt><dd>children()</dd></div>
}

view Grains(count: Int) {
  <span class="violet">{wording.counted(count, "grain")}</span>
}

view Sugar(count: Int) {
  <span class="gold">"{count.with_commas()} sugar"</span>
}

view Exchange(flow: Flow) {
  <Grains count={flow.grains}/> " for " <Sugar count={flow.sugar}/>
}
