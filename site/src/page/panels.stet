// The panels in the window's corners, which tell the season's story, describe the one that's
// watched, and count the young.
import icons { Icon }
import ./card { Card }
import ./finding { Kind }
import ./layout { Panel }
import ./report { Report }
import ./watching

pub view Story(report: Report) {
  <header class="{Panel.story.class} panel">
    <h1>"Before the Puddle Dries"</h1>
    <p role="status">{report.story}</p>
    <p class="gauge">
      <span>"Season {report.season}"</span>
      <meter aria-label="Deepest water" min="0" max="350" value="{report.deepest}"></meter>
      <span>"{report.deepest} mm deep"</span>
    </p>
  </header>
}

pub view CardPanel(card: Card) {
  <section class="{Panel.card.class} panel" aria-label="The one you’re watching">
    <header>
      <h2>{card.name}</h2>
      <button
        class="primary feed"
        aria-keyshortcuts="G"
        disabled={not card.can_eat}
        on.click={watching.feed()}
      >
        <Icon name={icons.shrimp}/>"Feed"
      </button>
      <button class="ghost icon small" aria-label="Stop watching" on.click={watching.stop()}>
        <Icon name={icons.x}/>
      </button>
    </header>
    <p>{card.doing}</p>
    if not card.plan.is_empty() { <p class="plan">{card.plan}</p> }
    <dl>
      if card.mass_now is some(mass_now) {
        <div><dt>"Left at"</dt><dd>"{card.mass}"</dd></div>
        <div><dt>"Mass now"</dt><dd>"{mass_now}"</dd></div>
      } else {
        <div><dt>"Mass"</dt><dd>"{card.mass}"</dd></div>
      }
      <div><dt>"Shrimp caught"</dt><dd>"{card.shrimp_caught}"</dd></div>
      <div><dt>"Daring"</dt><dd>"{(card.daring * 100).to_fixed(0)}%"</dd></div>
      <div><dt>"Taste for meat"</dt><dd>"{(card.appetite * 100).to_fixed(0)}%"</dd></div>
    </dl>
  </section>
}

pub view Counts(report: Report) {
  <div class="{Panel.counts.class} panel">
    if report.census.eggs > 0 {
      <div class="count"><b>"{report.census.eggs}"</b><small>"Eggs"</small></div>
    }
    <Finder kind={:grazer} label="Grazers" count={report.census.grazers}/>
    <Finder kind={:hunter} label="Hunters" count={report.census.hunters}/>
    <Finder kind={:with_legs} label="With legs" count={report.census.with_legs}/>
    <Finder kind={:toadlet} label="Toadlets" count={report.census.toadlets}/>
  </div>
}

view Finder(kind: Kind, label: Str, count: Int) {
  <button
    class="count plain"
    data-tip="Follow one"
    data-tip-side="bottom"
    disabled={count == 0}
    on.click={watching.look_for(:one_of(kind))}
  >
    <b>"{count}"</b><small>{label}</small>
  </button>
}

pub view Fates(report: Report) {
  <aside class="{Panel.fates.class} panel" aria-label="Fates">
    <dl>
      <FateRow label="Eaten" count={report.census.eaten}/>
      <FateRow label="… kin, unrecognized" count={report.kin.mistaken}/>
      <FateRow label="… kin, in hunger" count={report.kin.eaten_in_hunger}/>
      <FateRow label="Kin let go" count={report.kin.spared}/>
      <FateRow label="Stranded" count={report.census.stranded}/>
      <FateRow label="Starved" count={report.census.starved}/>
    </dl>
    if report.census.toadlets > 0 { <Sizes report={report}/> }
  </aside>
}

view FateRow(label: Str, count: Int) {
  <div><dt>{label}</dt><dd>"{count}"</dd></div>
}

view Sizes(report: Report) {
  live tallest = max(report.sizes.map(bar => bar.count).max() else 0, 20)
  live has_year_begun = report.phase is :dry_year | :gathering

  <figure class="sizes">
    <ol>
      for bar in report.sizes {
        <li>
          <b>"{bar.count}"</b>
          <span style.height="{bar.count * 44 / @tallest}px">
            <i style.height="{bar.alive * 100 / max(bar.count, 1)}%"></i>
          </span>
          if @has_year_begun { <em>"{bar.alive}"</em> }
          <small>"{bar.from}+"</small>
        </li>
      }
    </ol>
    <figcaption>
      "Toadlets, by mass on leaving"
      if @has_year_begun { <em>" and how many are still alive"</em> }
    </figcaption>
  </figure>
}
