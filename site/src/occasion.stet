// Which dinner is being played, as the page's address gives it.
import ./dinner { Dinner }
import ./season { Invitation }

pub type DinnerNumber = Int where 1 <= it <= 12

pub type Occasion = in_season(number: DinnerNumber)

// Reads the value of `?dinner=`.
pub fn parse(dinner: Str) -> Occasion? { :in_season(try DinnerNumber.of(try dinner.to_int())) }

pub fn invitation(number: DinnerNumber) -> Invitation { season.invitations[number - 1] }

pub fn Occasion.dinner(self) -> Dinner {
  match self {
    :in_season(number) => invitation(number).dinner()
  }
}

pub fn Occasion.title(self) -> Text {
  match self {
    :in_season(number) => "{number}. {invitation(number).title}"
  }
}

pub fn Occasion.advice(self) -> Text {
  match self {
    :in_season(number) => invitation(number).advice
  }
}

pub fn Occasion.aftermath(self) -> Text {
  match self {
    :in_season(number) => invitation(number).aftermath
  }
}

pub fn Occasion.address(self) -> Href {
  match self {
    :in_season(number) => "?dinner={number}"
  }
}

pub fn Occasion.next(self) -> Occasion {
  match self {
    :in_season(number) => :in_season(DinnerNumber.of(number + 1) else 1)
  }
}
