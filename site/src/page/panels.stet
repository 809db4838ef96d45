// The panels in the window's corners, which tell the season's story and count its young.
import ./portrait { Wanted }
import ./report { Report }
import ./watching

pub view Story(report: Report) {
  <header class="story panel">
    <h1>"Before the Puddle Dries"</h1>
    <p role="status">{report.story}</p>
    <p class="gauge">
      <span>"Season {report.season}"</span>
      <meter aria-label="Deepest water" min="0" max="350" value="{report.deepest}"></meter>
      <span>"{report.deepest} mm deep"</span>
    </p>
  </header>
}

pub view Counts(report: Report) {
  <div class="counts panel">
    if report.census.eggs > 0 {
      <div class="count"><b>"{report.census.eggs}"</b><small>"Eggs"</small></div>
    }
    <Finder wanted={:grazer} label="Grazers" count={report.census.grazers}/>
    <Finder wanted={:hunter} label="Hunters" count={report.census.hunters}/>
    <Finder wanted={:with_legs} label="With legs" count={report.census.with_legs}/>
    <Finder wanted={:toadlet} label="Toadlets" count={report.census.toadlets}/>
  </div>
}

view Finder(wanted: Wanted, label: Str, count: Int) {
  <button
    class="count plain"
    data-tip="Follow one"
    data-tip-side="bottom"
    disabled={count == 0}
    on.click={watching.look_for(wanted)}
  >
    <b>"{count}"</b><small>{label}</small>
  </button>
}

view Count(label: Str, count: Int) {
  <div><dt>{label}</dt><dd>"{count}"</dd></div>
}

pub view Fates(report: Report) {
  <aside class="fates panel" aria-label="Fates">
    <dl>
      <Count label="Eaten" count={report.census.eaten}/>
      <Count label="… kin, unrecognized" count={report.kin.mistaken}/>
      <Count label="… kin, in hunger" count={report.kin.eaten_in_hunger}/>
      <Count label="Kin let go" count={report.kin.spared}/>
      <Count label="Stranded" count={report.census.stranded}/>
      <Count label="Starved" count={report.census.starved}/>
    </dl>
    if report.census.toadlets > 0 { <Sizes report={report}/> }
  </aside>
}

view Sizes(report: Report) {
  live tallest = max(report.sizes.map(bar => bar.count).max() else 0, 20)
  live has_year_begun = report.phase is :dry_year | :gathering

  <figure class="sizes">
    <ol>
      for bar in report.sizes {
        <li>
          <b>"{bar.count}"</b>
          <span style.height="{bar.count * 44 / @tallest}px">
            <i style.height="{bar.alive * 100 / max(bar.count, 1)}%"></i>
          </span>
          if @has_year_begun { <em>"{bar.alive}"</em> }
          <small>"{bar.from}+"</small>
        </li>
      }
    </ol>
    <figcaption>
      "Toadlets, by mass on leaving"
      if @has_year_begun { <em>" and how many are still alive"</em> }
    </figcaption>
  </figure>
}
