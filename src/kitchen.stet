// The cheese as a physical thing: what the player can do to it, and how far each act gets.

pub table Region | title: Str {
  crown          | "Crown"
  foot           | "Foot"
  point          | "Point"
  rind           | "Rind"
  heart          | "Heart"
}

// A night as it feels from inside. Worms are only ever given one of these, and never an Act.
pub table Sign | title: Str    | is_welcome: Bool {
  stillness    | "Stillness"   | true
  cold         | "Cold"        | false
  glow         | "Glow"        | true
  overturning  | "Overturning" | false
  brine        | "Brine"       | true
  thunder      | "Thunder"     | false
  blade        | "Blade"       | false
  breath       | "Breath"      | true
}

pub fn Sign.named(self) -> Text { "the {@title}" }

pub type Act = ignore | chill | warm | turn | wash | knock | slice(Region) | sniff(Region)

pub table sign_of(act: Act) -> Sign {
  :ignore   => :stillness
  :chill    => :cold
  :warm     => :glow
  :turn     => :overturning
  :wash     => :brine
  :knock    => :thunder
  :slice(_) => :blade
  :sniff(_) => :breath
}

pub type Cheese {
  pub readonly is_upside_down: Bool = false,
  pub readonly previous_act: Act = :ignore,
}

pub fn Cheese.new() -> Cheese {
  claim not result.is_upside_down and result.previous_act == :ignore

  Cheese {}
}

pub fn Cheese.top(self) -> Region {
  if @is_upside_down { :foot } else { :crown }
}

pub fn Cheese.underside(self) -> Region {
  if @is_upside_down { :crown } else { :foot }
}

// Whether this act, done tonight, gets as far as the region. Cold and warmth sink in further when
// they come two nights running.
pub fn Cheese.is_reached(self, region: Region, act: Act) -> Bool {
  is_repeated = act == @previous_act
  match act {
    :ignore => false
    :chill => is_repeated or (region != :heart and region != @underside())
    :warm => if is_repeated { region != @underside() } else { region == @top() or region == :point }
    :turn => region != :heart
    :wash => region is :crown | :foot | :rind
    :knock | :slice(:heart) => region is :crown | :heart | :foot
    :slice(part) => region == part
    :sniff(part) => region == part and part != :heart
  }
}

// What "help" promises of each act, for the claims. It goes region by region and calls none of the
// code, so that one slip can't change both.
pub spec fn promised_sign(cheese: Cheese, region: Region, act: Act) -> Sign {
  is_face = region is :crown | :foot
  is_on_top = is_face and (region == :foot) == cheese.is_upside_down
  is_second_night = cheese.previous_act == act
  match (region, act) {
    (:point | :rind, :chill) => :cold
    (_, :chill) if is_on_top or is_second_night => :cold
    (:point, :warm) => :glow
    (:crown | :foot, :warm) if is_on_top => :glow
    (:rind | :heart, :warm) if is_second_night => :glow
    (:crown | :foot | :point | :rind, :turn) => :overturning
    (:crown | :foot | :rind, :wash) => :brine
    (:crown | :foot | :heart, :knock) => :thunder
    (_, :slice(part)) if part == region or (is_face and part == :heart) => :blade
    (:crown | :foot | :point | :rind, :sniff(part)) if part == region => :breath
    else => :stillness
  }
}

pub fn Cheese.felt_in(self, region: Region, act: Act) -> Sign {
  claim result == promised_sign(self, region, act)

  // An act that misses a region can't be told from being ignored.
  claim (result == :stillness) == not @is_reached(region, act)
  claim if @is_reached(region, act) { result == sign_of(act) }

  if @is_reached(region, act) { sign_of(act) } else { :stillness }
}

pub fn Cheese.undergo(edit self, act: Act) {
  if act == :turn { @is_upside_down = not @is_upside_down }
  @previous_act = act
}
