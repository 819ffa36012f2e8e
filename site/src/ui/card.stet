// The card about what the gardener has picked.
import icons { Icon }
import ../books/account { Flow }
import ../books/statement { Statement }
import ../reading { Reading, RootReading }
import ../rules/tip { Tip }
import ../rules/trade { Purse }
import ../wording { tree_names }
import ./inspector

pub view Card() {
  if inspector.latest is some(reading) {
    <section class="inspection panel" aria-label={title(reading)}>
      <header>
        <h2>{title(reading)}</h2>
        <button class="ghost small" on.click={inspector.close()}>
          <Icon name={icons.x}/>"Close"
        </button>
      </header>
      match reading {
        :tree(_, books) => <TreeFigures books={books}/>
        :root(root) => <RootFigures root={root}/>
        :tip(tip) => <TipFigures tip={tip}/>
      }
    </section>
  }

  // This has no figures in it, so a screen reader hears it just once.
  <p class="sr-only" role="status">
    if inspector.latest is some(reading) {
      "{title(reading)}. Its card is open, and Escape closes it."
    }
  </p>
}

fn title(reading: Reading) -> Text {
  match reading {
    :tree(tree, _) => "{tree_names[Int(tree)]}'s books"
    :root(root) => "A root of {tree_names[Int(root.tree)]}"
    :tip(_) => "A fungal tip"
  }
}

view TreeFigures(books: Statement) {
  <dl>
    <Row label="Began with"><Grains count={books.began_with}/></Row>
    <Row label="Bought"><Exchange flow={books.turnover.bought}/></Row>
    <Row label="Sold"><Exchange flow={books.turnover.sold}/></Row>
    <Row label="Spilled on it"><Grains count={books.spilled}/></Row>
    <Row label="Dropped">
      "{wording.counted(books.almonds_dropped, "almond")} with " <Grains count={books.dropped}/>
    </Row>
    <Row label="Holds now"><Grains count={books.held}/></Row>
  </dl>
}

view RootFigures(root: RootReading) {
  <dl>
    <Holdings purse={root.purse}/>
    <Row label="Bids"><Sugar count={root.purse.bid()}/> " for a grain"</Row>
    <Row label="Asks"><Sugar count={root.purse.ask()}/> " for a grain"</Row>
  </dl>
  <p>
    if root.last_deal is some(deal) { {wording.story(deal, root.tick)} } else { "No deal yet" }
  </p>
}

view TipFigures(tip: Tip) {
  <dl><Holdings purse={tip.purse}/></dl>
  <p>{wording.doing(tip)}</p>
}

view Holdings(purse: Purse) {
  <Row label="Sugar"><span class="gold">{wording.counted(purse.sugar, "grain")}</span></Row>
  <Row label="Phosphorus"><Grains count={purse.phosphorus}/></Row>
}

view Row(label: Str, children: view()) {
  <div><dt>{label}</dt><dd>children()</dd></div>
}

view Grains(count: Int) {
  <span class="violet">{wording.counted(count, "grain")}</span>
}

view Sugar(count: Int) {
  <span class="gold">"{count.with_commas()} sugar"</span>
}

view Exchange(flow: Flow) {
  <Grains count={flow.grains}/> " for " <Sugar count={flow.sugar}/>
}
