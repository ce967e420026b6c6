// Which dinner is being played, as the page's address gives it.
import ./dinner { Dinner }
import ./pot_luck { TableNumber }
import ./private_dinner { Fault, Plan, PrivateDinner }
import ./season { Invitation }

pub type DinnerNumber = Int where 1 <= it <= 12

pub type Occasion =
  | in_season(number: DinnerNumber)
  | pot_luck(number: TableNumber)
  | private(laid: PrivateDinner)

// The values in an address, with a blank for each that it doesn't give.
pub data Query { dinner: Text, table_number: Text, say: Text, guests: Text, target: Text }

// Where an address leads. All but `named` open the usual dinner.
pub type Destination = named(Occasion) | unnamed | unknown | unlaid(Fault)

pub fn Query.destination(self) -> Destination {
  if @dinner != "" or @table_number != "" {
    return :named(parse(@dinner, @table_number) else return :unknown)
  }

  if @say == "" and @guests == "" and @target == "" { return :unnamed }
  laid = PrivateDinner(Plan.read(@say, @guests, @target)) catch fault { return :unlaid(fault) }
  :named(:private(laid))
}

// Reads the values of `?dinner=` and `?table=`.
fn parse(dinner: Str, table_number: Str) -> Occasion? {
  if dinner.to_int() is some(number) { return :in_season(try DinnerNumber.of(number)) }
  :pot_luck(try TableNumber.of(try table_number.to_int()))
}

pub fn any_pot_luck() -> Occasion { :pot_luck(1 + Random.below(pot_luck.table_count)) }

fn invitation(number: DinnerNumber) -> Invitation { season.invitations[number - 1] }

pub fn Occasion.dinner(self) -> Dinner {
  match self {
    :in_season(number) => invitation(number).dinner()
    :pot_luck(number) => pot_luck.dinner(number)
    :private(laid) => laid.dinner
  }
}

pub fn Occasion.title(self) -> Text {
  match self {
    :in_season(number) => "{number}. {invitation(number).title}"
    :pot_luck(number) => "Pot Luck, Table {number}"
    :private(_) => "A Private Dinner"
  }
}

pub fn Occasion.advice(self) -> Text {
  match self {
    :in_season(number) => invitation(number).advice
    :pot_luck(_) =>
      "Whoever turned up, and whatever was said. This page's address gives a friend the same table."
    :private(_) => "Somebody chose this company with care. There's a chain of coughs that works."
  }
}

const pot_luck_endings: List<Text> = [
  "Lady Drone is quite sure that isn't what she said.",
  "It's all over the county by breakfast.",
  "Someone drops a spoon. Someone else faints.",
  "It's agreed to be the best thing she has ever said.",
  "You're asked whether you'd like a lozenge.",
]

pub fn Occasion.aftermath(self) -> Text {
  match self {
    :in_season(number) => invitation(number).aftermath
    :pot_luck(number) => pot_luck_endings[number % pot_luck_endings.size]
    :private(_) => "It's agreed that this must never leave the room."
  }
}

pub fn Occasion.address(self) -> Href {
  match self {
    :in_season(number) => "?dinner={number}"
    :pot_luck(number) => "?table={number}"
    :private(laid) => laid.plan().address()
  }
}

pub fn Occasion.next(self) -> Occasion {
  if self is :in_season(number) and DinnerNumber.of(number + 1) is some(following) {
    return :in_season(following)
  }

  any_pot_luck()
}
