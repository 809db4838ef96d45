// The figures that the page shows, counted from the food web's bodies.
import ../rules/body { Body }
import ../rules/sleepers { Sleepers }

// Each of the young is counted under exactly one of these.
pub type Census {
  pub readonly eggs: Size = 0,
  pub readonly grazers: Size = 0,
  pub readonly hunters: Size = 0,
  pub readonly with_legs: Size = 0,
  pub readonly toadlets: Size = 0,
  pub readonly eaten: Size = 0,
  pub readonly stranded: Size = 0,
  pub readonly starved: Size = 0,
}

pub fn Census.new(bodies: [Body]) -> Census {
  claim result.total() == bodies.size
  claim result.eggs == bodies.count(body => body.fate == :in_pond and body.stage == :egg)
  claim result.grazers == bodies.count(body => is_tadpole(body) and not body.is_hunter)
  claim result.hunters == bodies.count(body => is_tadpole(body) and body.is_hunter)
  claim result.with_legs == bodies.count(body => body.fate == :in_pond and body.stage == :legs)
  claim result.toadlets == bodies.count(body => body.fate == :left)
  claim result.eaten == bodies.count(body => body.fate == :eaten)
  claim result.stranded == bodies.count(body => body.fate == :stranded)
  claim result.starved == bodies.count(body => body.fate == :starved)

  var census = Census {}
  for body in bodies {
    match (body.fate, body.stage) {
      (:in_pond, :egg) => census.eggs += 1
      (:in_pond, :tadpole) if body.is_hunter => census.hunters += 1
      (:in_pond, :tadpole) => census.grazers += 1
      (:in_pond, :legs) => census.with_legs += 1
      (:left, _) => census.toadlets += 1
      (:eaten, _) => census.eaten += 1
      (:stranded, _) => census.stranded += 1
      (:starved, _) => census.starved += 1
    }
  }

  census
}

spec fn is_tadpole(body: Body) -> Bool { body.fate == :in_pond and body.stage == :tadpole }

pub fn Census.total(self) -> Int {
  @eggs + @grazers + @hunters + @with_legs + @toadlets + @eaten + @stranded + @starved
}

// The toadlets whose mass on leaving is at least `from`, and less than the next bar's.
pub data Bar { key from: Int, count: Size = 0, alive: Size = 0 }

const bar_starts = [30, 40, 50, 60, 70, 100, 150]

pub fn leaving_sizes(bodies: [Body], sleepers: Sleepers) -> List<Bar> {
  var bars = bar_starts.map(from => Bar { from })
  for id, body in bodies {
    if body.fate == :left and bars.find_last_where(bar => bar.from <= body.mass) is some(index) {
      bars[index].count += 1
      if sleepers.all.get(id)?.died_in is none { bars[index].alive += 1 }
    }
  }

  bars
}
