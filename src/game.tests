import random
import ./forecast
import ./helpers/sketch { game_on }

table action_for(key: Char) -> Action {
  '^'  => :step(:up)
  'v'  => :step(:down)
  '<'  => :step(:left)
  '>'  => :step(:right)
  'p'  => :prop
  'c'  => :clamp(:plain)
  'i'  => :clamp(:iron)
  'g'  => :give_up
  else => :wait
}

// Enters by the first way in if the miner is at camp, plays the keys, and returns the last outcome.
fn Game.play(edit self, keys: Str) -> Outcome {
  var outcome = Outcome.carried_on
  if @trip is none { outcome = @act(:enter(ground.ways_in(@terrain)[0])) }
  for key in keys.chars { outcome = @act(action_for(key)) }
  outcome
}

test "a tunnel is scar by the next trip, and its way in is lost" {
  picture = " ....H\n ....."
  var game = game_on(picture)
  expect game.play("") is :carried_on and game.play(">><<<") is :came_home(0)
  expect sketch.with_scars(picture, game.terrain) == " ....H\n XXX.."
  expect ground.ways_in(game.terrain) == [grid.spot_at(1, 0)]
  expect game.act(:enter(grid.spot_at(1, 1))) fails Refusal.no_way_in
  expect game.play("v") fails Refusal.scar
}

test "a tunnel that no sap reaches is still open on the next trip, and costs no swings" {
  var game = game_on(" ..#H")
  expect game.play("><<") is :came_home(0)
  expect game.play(">") is :carried_on and game.trip?.swings == 20 and game.trips_begun == 2
}

test "the miner is caught on the very turn that the count gives" {
  var game = game_on(" .H")
  _ = game.play("")
  expect forecast.countdowns(game.terrain, game.veins)[1] == 9
  expect game.play("........") is :carried_on
  expect game.play(".") is :caught(0) and game.trip is none
}

test "the miner can step out of a cell on its last turn" {
  var game = game_on(" .H")
  expect game.play("........<") is :came_home(0)
}

test "a miner can step into a cell that shows 2, and is caught in one that shows 1" {
  var game = game_on(" ..\n#H#")
  _ = game.play(">......")
  expect game.counts()[0] == 2
  var prompt = copy game
  expect prompt.play("<<") is :came_home(0)
  expect game.play(".<") is :caught(0)
}

test "a prop on a cell's last turn saves the miner" {
  var game = game_on(" .H")
  expect game.play("........p") is :carried_on and game.counts() == [12]
}

test "a clamp on a cell's last turn saves the miner only if it dries the walls" {
  var fed_by_heart = game_on(" =H")
  expect fed_by_heart.play("........c") is :caught(0)

  // The prop keeps the heart's side open, so the only wall is beyond the clamp.
  var fed_from_beyond = game_on(" ===\n#H##")
  _ = fed_from_beyond.play("p>........")
  expect fed_from_beyond.counts()[1] == 1 and fed_from_beyond.play("c") is :carried_on
}

test "digging any kind of amber puts it in the sack, and the trip goes on" {
  amber = each(Amber.all)
  var terrain: Terrain = sketch.terrain(" ...H")
  terrain[2] = :amber(amber)
  var game = Game.on(terrain, sketch.veins_of(" ...H"))
  expect game.play(">") == :found(amber) and game.play("<<") == :came_home(amber.worth)
}

test "stone, the heart and the edge of the world can't be dug" {
  var game = game_on(" .H")
  expect game.play(">") fails Refusal.heart
  expect game.play("v") fails Refusal.stone
  expect game.play("^") fails Refusal.stone
}

test "a pick lasts twenty swings, and a miner who's stuck can give up" {
  var game = game_on(" ......................#H")
  expect game.play(">".repeat(19)) is :carried_on
  expect game.play(">") fails Refusal.blunt_pick
  expect game.play("<") is :carried_on
  expect game.play("g") is :gave_up(0) and game.trips_begun == 1
}

test "the miner has to be in the right place to act" {
  var game = game_on(" ..H")
  expect game.act(
    each(Action.wait, :prop, :clamp(:plain), :clamp(:iron), :give_up, :step(:left))
  ) fails Refusal.at_camp
  _ = game.play("")
  expect game.act(:enter(1)) fails Refusal.underground
}

test "amber counts once it's carried out" {
  var game = game_on(" .**.H")
  expect game.play(">") is :found(:nugget) and game.play(">") is :found(:nugget)
  expect game.haul == 0
  expect game.play("<<<") is :came_home(6) and game.haul == 6 and game.lost == 0
}

test "a sack is lost if the miner is caught or gives up" {
  var game = game_on(" .*H")
  expect game.play(each(">.........", ">g")) is :caught(3) | :gave_up(3)
  expect game.haul == 0 and game.lost == 3
}

fn Game.counts(self) -> List<Size?> {
  all = forecast.countdowns(@terrain, @veins)
  grid.spots_where(spot => @terrain[spot] is :open(_)).map(spot => all[spot])
}

test "a prop adds twelve turns to the miner's cell and those next to it" {
  var game = game_on(" ....\n#===H")
  _ = game.play(">>><")
  expect game.counts() == [5, 6, 7, 8]
  _ = game.play("p")
  expect game.counts() == [4, 17, 18, 19]
}

test "a clamp dries the tunnel beside the vein beyond it, but only until the trip ends" {
  picture = " ...#\n#===H"
  var game = game_on(picture)
  _ = game.play(">>v")
  expect game.counts().first_items(2) == [6, 7]
  _ = game.play("c")
  expect game.counts().first_items(2).all(count => count is some(turns) and turns > 20)
  expect game.play("^<<<") is :came_home(0)
  expect sketch.with_scars(picture, game.terrain) == " XXX#\n#==XH"
}

test "the clamps slip and the tunnel heals, whether the miner walks out, gives up or is caught" {
  picture = " ======H"
  var game = game_on(picture)
  _ = game.play(">>>>>c")
  expect game.counts() == [none, 103, 67, 40, 22, 8]  // Sap still seeps from the heart.

  (keys, ending) = each(
    ("<<<<<<", Outcome.came_home(0)),
    ("g", Outcome.gave_up(0)),
    ("........", Outcome.caught(0)),
  )
  expect game.play(keys) == ending and game.veins == sketch.veins_of(picture)
  expect sketch.with_scars(picture, game.terrain) == " XXXXXXH"
}

test "there are three props and two clamps for each trip" {
  var game = game_on(" .====H\n .#####")
  expect game.play("c") fails Refusal.no_vein
  expect game.play("^>cc") fails Refusal.vein_is_dry
  expect game.play(">c>c") fails Refusal.no_clamps
  expect game.play("ppp") is :carried_on
  expect game.play("p") fails Refusal.no_props
}

test "a mountain is finished once scars wall off the last of its amber" {
  var game = game_on(" .*.*H")
  expect game.amber_in_reach() == 6
  expect game.play("><<") is :came_home(3)
  expect game.amber_in_reach() == 0 and game.is_finished()
}

test "each quarter of the amber earns a better verdict, and what's buried or lost counts against it" {
  (percent, expected): (Size, Verdict) = each(
    (0, :slight),
    (24, :slight),
    (25, :honest),
    (49, :honest),
    (50, :masterly),
    (74, :masterly),
    (75, :legendary),
    (97, :legendary),
  )
  expect Game { ..game_on(" *H"), haul: percent, lost: 97 - percent }.verdict() == expected
}

test "a mountain that never had amber barely felt you" {
  expect game_on(" .H").verdict() is :slight
}

test "amber that's deeper than a pick lasts is out of reach" {
  expect game_on(" {".".repeat(19)}**#H").amber_in_reach() == 3
}

test "the next mountain is fresh, and the best haul is remembered" {
  var game = game_on(" .*.H")
  _ = game.play("><<")
  next = game.next_mountain()
  expect next.terrain == Game.new(1, 2).terrain and next.haul == 0 and next.trips_begun == 0
  expect next.record == 3 and next.next_mountain().record == 3
}

test "a poorer haul doesn't replace the record, and the next mountain has the next seed" {
  picture = " .*.H"
  var game = Game { ..game_on(picture, 41), record: 4 }
  expect game.play("><<") is :came_home(3)
  next = game.next_mountain()
  expect next.record == 4 and next.seed == 42 and next.terrain == Game.new(42, 2).terrain
}

test "the fifth mountain's haul counts toward the score and the record" {
  (best, expected): (Size?, Size) = each((none, 10), (9, 10), (11, 11))
  var game = Game { ..game_on(" .*.H"), stage: 5, earlier_hauls: 7, best_season: best }
  _ = game.play("><<")
  expect game.next_mountain() == Game { ..Game.new(1), record: 3, best_season: expected }
}

test "a mountain isn't finished while its last amber is in the sack" {
  var game = game_on(" .*H")
  expect game.play(">") is :found(:nugget) and game.amber_in_reach() == 0 and not game.is_finished()
}

test "a chip is worth 1, a nugget 3, a lump 6 and a heartstone 15" {
  expect Amber.all.map(amber => (amber.name, ground.Ground.amber(amber).worth()))
    == [("chip", 1), ("nugget", 3), ("lump", 6), ("heartstone", 15)]
}

test "daylight shows the surface and the layer under it" {
  expect game_on(" ...H").seen.first_items(5) == [true, true, true, false, false]
}

test "a purchase that wouldn't all fit is refused, and so is one underground" {
  var game = Game { ..game_on(" ..#H"), earlier_hauls: 9, spent: 6, pack: Pack { swings: 11 } }
  expect game.buy(:swing) fails Refusal.no_room
  game.buy(:clamp)
  expect game.purse() == 0 and game.pack == Pack { swings: 11, clamps: 1 }
  _ = game.play("")
  expect game.buy(:prop) fails Refusal.underground
}

const full_pack = Pack { swings: 15, props: 3, clamps: 2, irons: 1 }

test "the pack holds 15 swings, 3 props, 2 clamps and an iron clamp, which cost 21" {
  var game = Game { ..game_on(" ..#H"), earlier_hauls: 100 }
  for tool in Tool.all {
    for _ in 0..5 {
      game.buy(tool) catch Refusal.no_room {}
    }
  }

  expect game.pack == full_pack and game.purse() == 79
}

// A dry road of 51 cells, which doubles back, with the heart walled off below it.
fn long_road() -> Text {
  " {".".repeat(25)}\n{"#".repeat(25)}.\n#{".".repeat(25)}\n\nH"
}

fn equipped_on(picture: Str) -> Game {
  Game { ..game_on(picture), earlier_hauls: 22, spent: 21, pack: full_pack }
}

test "the pack's swings are used after the free twenty, and walking out keeps the rest" {
  var game = equipped_on(long_road())
  _ = game.play(">".repeat(19))
  expect game.tools_left(:swing) == 15 and game.pack == full_pack
  _ = game.play(">>")
  expect game.tools_left(:swing) == 13

  var leaver = copy game
  expect leaver.play("<".repeat(22)) is :came_home(0)
  expect leaver.pack == Pack { ..full_pack, swings: 13 }
  expect leaver.play("") is :carried_on and leaver.tools_left(:swing) == 33

  expect game.play(">>>vv<<<<<<<<") is :carried_on
  expect game.play("<") fails Refusal.blunt_pick
}

test "the pack's props and clamps are used after the free ones" {
  var game = equipped_on(" =======H")
  _ = game.play("c>c>ppp")
  expect game.pack == full_pack
  _ = game.play("cp")
  expect game.pack == Pack { ..full_pack, props: 2, clamps: 1 }
  expect game.play(">c>c") fails Refusal.no_clamps
  expect game.play("pp") is :carried_on
  expect game.play("p") fails Refusal.no_props
}

test "being caught or giving up loses the pack, but not the purse" {
  var game = equipped_on(" .H")
  expect game.play(each(".........", "g")) is :caught(0) | :gave_up(0)
  expect game.pack == Pack {} and game.purse() == 1
}

test "the swings that are still in the pack bring more amber into reach" {
  var game = Game { ..game_on(" {".".repeat(20)}*..*\n\nH"), earlier_hauls: 2 }
  expect game.is_finished()
  game.buy(:swing)
  expect game.amber_in_reach() == 6 and not game.is_finished()
}

test "swings that have been used no longer count toward what's in reach" {
  // Digging the road brings the amber under it no nearer.
  var game = equipped_on("{long_road()}\n\n {".".repeat(22)}*")
  _ = game.act(:enter(1))
  _ = game.play(">".repeat(24) + "vv<<<<<")
  expect game.pack.swings == 3 and game.amber_in_reach() == 3
  _ = game.play("<")
  expect game.amber_in_reach() == 0
}

test "an iron clamp goes where a clamp can, and neither stands in for the other" {
  var game = equipped_on(" .====H")
  expect game.play("i") fails Refusal.no_vein
  expect game.play(">ci") fails Refusal.vein_is_dry
  expect game.play(">i>i") fails Refusal.no_iron
  expect game.tools_left(:clamp) == 3 and game.tools_left(:iron) == 0
}

// Once it's clamped beside the heart, the heart's own sap closes just the last five cells.
const long_vein = " ==========H"

test "an iron clamp holds for one night, however its trip and the next one end" {
  var game = equipped_on(long_vein)
  _ = game.play(">>>>>>>>>i")
  _ = game.play(each("<".repeat(10), "g", ".".repeat(8)))
  expect game.trip is none and game.veins.clamp_at(10) == :worn_iron
  expect sketch.with_scars(long_vein, game.terrain) == " =====XXXXXH"

  // It holds all through the next trip, though its cell is scar.
  expect game.play(".".repeat(50)) is :carried_on and game.counts().all(count => count is none)
  _ = game.play(each("<", "g"))
  expect game.veins == sketch.veins_of(long_vein)
  expect sketch.with_scars(long_vein, game.terrain) == " XXXXXXXXXXH"
}

test "an iron clamp that's set too late to save the miner still holds through the night" {
  var game = equipped_on(long_vein)
  expect game.play(">>>>>>>>>........i") is :caught(0)
  expect game.veins.clamp_at(10) == :worn_iron and game.pack == Pack {}
  expect sketch.with_scars(long_vein, game.terrain) == " =====XXXXXH"
}

test "a clamp slips at night even if it's nearer the heart than an iron one" {
  var game = equipped_on(long_vein)
  _ = game.play(">>>>>i>>>>cg")
  expect game.veins.clamp_at(10) is none and game.veins.clamp_at(6) == :worn_iron
  expect sketch.with_scars(long_vein, game.terrain) == " =XXXXXXXXXH"
}

test "a second iron clamp has a night of its own, and doesn't lengthen the first one's" {
  var game = Game { ..equipped_on(" =H= "), earlier_hauls: 27 }
  _ = game.play("i<")
  game.buy(:iron)
  _ = game.play("i")
  expect (game.veins.clamp_at(1), game.veins.clamp_at(3)) == (:worn_iron, :iron)
  _ = game.play(">")
  expect (game.veins.clamp_at(1), game.veins.clamp_at(3)) == (none, :worn_iron)
}

test "taking back a turn restores all but the dark, with tools from the free kit or the pack" {
  var game = equipped_on(" ====*\n####=======H")
  _ = game.play(each(">>>", "c>c>ppp>"))
  earlier = game
  _ = game.play(each("<", ">", "v", "p", "c", "i", "."))
  lit = game.seen
  expect game != earlier
  game.take_back(earlier)
  expect game == Game { ..earlier, seen: lit }
}

test "a turn in which a cell closed can't be taken back, but the next one can" {
  picture = " ...\n#H##"
  var game = game_on(picture)
  _ = game.play(">>......")
  earlier = game
  _ = game.play(each(".", "p", "<"))
  expect sketch.with_scars(picture, game.terrain) == " X..\n#H##"
  scarred = game
  expect game.take_back(earlier) fails Refusal.left_a_scar
  expect game == scarred

  _ = game.play(".")
  game.take_back(scarred)
  expect game == scarred
}

// The player's own accounts, kept from the rules. Each list is in the order of the store's keys. It
// counts a trip's tools as one heap, where the game keeps the free kit apart.
type Ledger {
  purse: Int,
  haul: Int = 0,
  pack: List<Int> = [0, 0, 0, 0],
  tools: List<Int> = [],
  nights: Int = 0,
  irons: List<(Spot, Int)> = [],  // where each was set, and how many nights had passed
}

fn Ledger.buy(edit self, edit game: Game, key: Int) {
  (price, amount, room) = [(2, 5, 15), (1, 1, 3), (3, 1, 2), (6, 1, 1)][key]
  tool = Tool.all[key]
  if @pack[key] + amount > room {
    expect game.buy(tool) fails Refusal.no_room
  } else if @purse < price {
    expect game.buy(tool) fails Refusal.too_dear
  } else {
    game.buy(tool)
    @purse -= price
    @pack[key] += amount
  }
}

fn Ledger.leave(edit self, edit game: Game) {
  self = if game.stage == 5 { Ledger { purse: 0 } } else { Ledger { purse: @purse, pack: @pack } }
  game = game.next_mountain()
}

fn Ledger.act(edit self, edit game: Game, action: Action) {
  before = game
  outcome = game.act(action) catch _ { return }
  if action is :enter(_) {
    @tools = List.filled_by(4, key => [20, 3, 2, 0][key] + @pack[key])
  }

  if game.trip is some(trip) and before.terrain[trip.at] is not :open(_) { @tools[0] -= 1 }
  if action is :prop { @tools[1] -= 1 }
  if action is :clamp(:plain) { @tools[2] -= 1 }
  if action is :clamp(:iron) {
    @tools[3] -= 1
    @irons.push((before.trip?.at else panic("it was set on a trip"), @nights))
  }

  @pack = List.filled_by(4, key => min(@pack[key], @tools[key]))
  if game.trip is none { @nights += 1 }
  if outcome is :caught(_) | :gave_up(_) { @pack = [0, 0, 0, 0] }
  if outcome is :came_home(sack) {
    @purse += sack
    @haul += sack
  }
}

fn Ledger.check(self, game: Game) {
  expect game.purse() == @purse and game.haul == @haul
  expect Tool.all.map(tool => Int(game.pack.count(tool))) == @pack
  irons = @irons.filter(((_, nights)) => @nights - nights <= 1).map(((spot, _)) => spot).sorted()
  expect grid.spots_where(spot => game.veins.clamp_at(spot) is some(:iron | :worn_iron)) == irons
  if game.trip is not none {
    expect Tool.all.map(tool => Int(game.tools_left(tool))) == @tools
    return
  }

  expect grid.spots_where(spot => game.veins.clamp_at(spot) is not none) == irons
  expect game.counts().all(count => count is none)
}

// On the way back, the miner retraces `trail`, which has the step that undoes each one so far.
fn random_trip(edit ledger: Ledger, edit game: Game, edit rng: random.Rng) {
  way = rng.choice(ground.ways_in(game.terrain)) else return
  ledger.act(edit game, :enter(way))
  var trail = List<Direction>()
  for _ in 0..rng.below(80) {
    from = game.trip?.at else return
    (there, back) = [(Direction.down, Direction.up), (:left, :right), (:right, :left)][rng.below(3)]
    if grid.beside(from, there) is some(to) and game.terrain[to] is :sky { continue }
    tools = [Action.prop, :clamp(:plain), :clamp(:iron)]
    ledger.act(edit game, tools.get(rng.below(10)) else :step(there))
    ledger.check(game)
    if game.trip?.at != from { trail.push(back) }
  }

  for back in reverse trail { ledger.act(edit game, :step(back)) }
  outward = Direction.all.first_where(
    direction => grid.beside(way, direction) is some(to) and game.terrain[to] is :sky
  )
  if game.trip?.at == way and outward is some(direction) { ledger.act(edit game, :step(direction)) }
  ledger.act(edit game, :give_up)
}

test "through random seasons, the purse, the gear and the clamps agree with a ledger" (
  seed: u32,
  savings: u8,
) {
  var game = Game { ..Game.new(seed), earlier_hauls: savings }, rng = random.new(seed)
  var ledger = Ledger { purse: savings }
  for _ in 0..12 {
    for _ in 0..6 { ledger.buy(edit game, rng.below(4)) }
    ledger.check(game)
    random_trip(edit ledger, edit game, edit rng)
    ledger.check(game)
    if rng.below(2) == 0 { ledger.leave(edit game) }
  }
}
