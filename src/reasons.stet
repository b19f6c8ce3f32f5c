// Works out why a merge chose its neighbor over the others.
import ./merging { Border, Merge, is_rightful_neighbor }
import ./zones { Zoning }

pub type Reason = only_neighbor | longest(runner_up: Border) | tied(losers: List<Size>)

// What a reason says about `zone`'s other neighbors is so.
pub spec fn Reason.is_true(self, zoning: Zoning, zone: Size, into: Size) -> Bool {
  longest = zoning.border_length(zone, into)
  match self {
    :only_neighbor => every other: Size { other == into or zoning.border_length(zone, other) == 0 }
    :longest(next) => {
      0 < next.length < longest
        and next.length == zoning.border_length(zone, next.neighbor)
        and every other: Size {
          length = zoning.border_length(zone, other)
          other == into
            or length < next.length
            or (length == next.length and next.neighbor <= other)
        }
    }
    :tied(losers) => {
      not losers.is_empty() and every other: Size {
        losers.has(other) == (other != into and zoning.border_length(zone, other) == longest)
      }
    }
  }
}

pub fn reason_for(merge: Merge) -> Reason {
  // A plan's log meets this condition, for the zones as they were just before each merge.
  claim every zoning: Zoning {
    if merge.describes(zoning) and is_rightful_neighbor(zoning, merge.zone, merge.chosen.neighbor) {
      result.is_true(zoning, merge.zone, merge.chosen.neighbor)
    }
  }

  others = merge.borders
    .filter(border => border != merge.chosen)
    .sorted_by(border => (-border.length, border.neighbor))

  // Every other neighbor is in the list.
  prove every zoning: Zoning {
    every other: Size {
      length = zoning.border_length(merge.zone, other)
      if merge.describes(zoning) and length > 0 and other != merge.chosen.neighbor {
        any border in others { border.neighbor == other and border.length == length }
      }
    }
  }

  runner_up = others.first() else return :only_neighbor
  prove every border in others {
    border.length < runner_up.length
      or (border.length == runner_up.length and runner_up.neighbor <= border.neighbor)
  }

  if runner_up.length < merge.chosen.length { return :longest(runner_up) }
  losers =
    others.filter(border => border.length == merge.chosen.length).map(border => border.neighbor)
  prove every loser in losers {
    any border in merge.borders {
      border.neighbor == loser
        and border.length == merge.chosen.length
        and loser != merge.chosen.neighbor
    }
  }

  :tied(losers)
}
