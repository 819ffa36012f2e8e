// The card about what the gardener has picked.
import icons { Icon }
import page { Rect }
import ../books/account { Flow }
import ../books/statement { Statement }
import ../clearing { Surroundings }
import ../reading { Reading, RootReading }
import ../rules/cell { tree_count }
import ../rules/tip { Tip }
import ../rules/trade { Purse }
import ../wording { tree_names }
import ./inspector
import ./stage

pub view Card() {
  if inspector.latest is some(reading) {
    <Panel reading={reading}/>
  }

  // This has no figures in it, so a screen reader hears it just once.
  <p class="sr-only" role="status">
    if inspector.latest is some(reading) {
      "{title(reading)}. Its card is open, and Escape closes it."
    }
  </p>
}

view Panel(reading: Reading) {
  var place: Rect? = none

  // It moves only when it has to, so that it can be read while the view goes by.
  task keep_clear {
    await next_draw()
    var window = stage.viewport.size()
    loop {
      if page.rect(".inspection") is some(now) {
        around = surroundings()
        is_in_the_way = (around.needed + boxes_of([".caption"])).any(other => other.overlaps(now))
        if @place is none or around.window != window or is_in_the_way {
          (@place, window) = (around.place(now.width, now.height), around.window)
        }
      }

      _ = await Window.next_frame()
    }
  }

  <section
    class="inspection panel"
    class.unplaced={@place is none}
    style.left="{@place?.x else 0.0}px"
    style.top="{@place?.y else 0.0}px"
    aria-label={title(reading)}
  >
    <header>
      <h2>{title(reading)}</h2>
      <button class="ghost small" on.click={inspector.close()}>
        <Icon name={icons.x}/>"Close"
      </button>
    </header>
    match reading {
      :tree(_, books) => <TreeFigures books={books}/>
      :root(root) => <RootFigures root={root}/>
      :tip(tip) => <TipFigures tip={tip}/>
    }
  </section>
}

fn surroundings() -> Surroundings {
  var needed = boxes_of([".ledger", ".toolbar"])
  if inspector.pick?.ring(stage.viewport) is some(ring) {
    ((x, y), radius) =
      (stage.viewport.window_point(ring.at), F64(ring.radius) * stage.viewport.scale())
    needed.push(Rect { x: x - radius, y: y - radius, width: radius * 2, height: radius * 2 })
  }

  signs = List.filled_by(tree_count, tree => ".sign:nth-child({tree + 1})")
  wanted = boxes_of([".caption", ".marker", ".toast"]) + boxes_of(signs)
  Surroundings { window: stage.viewport.size(), needed, wanted }
}

fn boxes_of(selectors: [Text]) -> List<Rect> {
  selectors.filter_map(selector => page.rect(selector))
}

fn title(reading: Reading) -> Text {
  match reading {
    :tree(tree, _) => "{tree_names[Int(tree)]}'s books"
    :root(root) => "A root of {tree_names[Int(root.tree)]}"
    :tip(_) => "A fungal tip"
  }
}

view TreeFigures(books: Statement) {
  <dl>
    <Row label="Began with"><Grains count={books.began_with}/></Row>
    <Row label="Bought"><Exchange flow={books.turnover.bought}/></Row>
    <Row label="Sold"><Exchange flow={books.turnover.sold}/></Row>
    <Row label="Spilled on it"><Grains count={books.spilled}/></Row>
    <Row label="Dropped">
      "{wording.counted(books.almonds_dropped, "almond")} with " <Grains count={books.dropped}/>
    </Row>
    <Row label="Holds now"><Grains count={books.held}/></Row>
  </dl>
}

view RootFigures(root: RootReading) {
  <dl>
    <Holdings purse={root.purse}/>
    <Row label="Bids"><Sugar count={root.purse.bid()}/> " for a grain"</Row>
    <Row label="Asks"><Sugar count={root.purse.ask()}/> " for a grain"</Row>
  </dl>
  <p>
    if root.last_deal is some(deal) { {wording.story(deal, root.tick)} } else { "No deal yet" }
  </p>
}

view TipFigures(tip: Tip) {
  <dl><Holdings purse={tip.purse}/></dl>
  <p>{wording.doing(tip)}</p>
}

view Holdings(purse: Purse) {
  <Row label="Sugar"><span class="gold">{wording.counted(purse.sugar, "grain")}</span></Row>
  <Row label="Phosphorus"><Grains count={purse.phosphorus}/></Row>
}

view Row(label: Str, children: view()) {
  <div><dt>{label}</dt><dd>children()</dd></div>
}

view Grains(count: Int) {
  <span class="violet">{wording.counted(count, "grain")}</span>
}

view Sugar(count: Int) {
  <span class="gold">"{count.with_commas()} sugar"</span>
}

view Exchange(flow: Flow) {
  <Grains count={flow.grains}/> " for " <Sugar count={flow.sugar}/>
}
