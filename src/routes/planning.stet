// Looking ahead at a site, without changing anything.
import error
import json { Json }
import time { Date }
import server/http { Request }
import server/verbs { Verbs }
import ../access { Reader }
import ../assessment
import ../room { Move, PenRoom }
import ../farm { PlaceId }
import ../growth { Grams }
import ../outlook { Outlook }
import ../shares { Shares }
import ../state { database }
import ./checks

pub fn add_routes(edit router: http.Router<Text>) {
  // At a full site these take longer than a busy server would otherwise allow.
  router.with(http.Options { slow: :finish }, group => {
    group.read("POST /sites/:id/room", show_room)
    group.read("GET /sites/:id/outlook", show_outlook)
  })
}

data RoomWanted is Json { batch: Text, move_on: Date, harvests: Shares, average_g: Grams? }
data RoomView is Json { average_g: Int, pens: List<PenRoom> }

fn show_room(_: Reader, request: Request, id: PlaceId, wanted: RoomWanted) -> RoomView {
  today = time.date(Clock.now())
  database.read(request, state => {
    RoomWanted { batch, move_on, harvests, .. } = wanted
    _ = error.found(state.sites.get(id))
    _ = error.check_field("batch", state.batches.get(batch), "doesn't exist")
    error.check(move_on >= today, "move_on is in the past.")
    checks.harvest_plan(shares.plan(harvests, 100), 100, move_on, today)  // 100 fish use every day.

    weight =
      wanted.average_g else Grams.of(assessment.batch_average_g(state, batch, move_on.day_number()))
    average_g = error.check_field("average_g", weight, "is needed, as the batch's is over 50 kg")
    move = Move { batch, move_on, average_g, shares: harvests, today }
    RoomView { average_g, pens: room.room_at(state, id, move) }
  })
}

// The most reaches the last day that a harvest can be planned for.
type Days = Int where 1 <= it <= 1831

data OutlookWanted is http.Query { days: Days = 730 }

fn show_outlook(_: Reader, request: Request, id: PlaceId, wanted: OutlookWanted) -> Outlook {
  today = time.date(Clock.now())
  database.read(request, state => {
    _ = error.found(state.sites.get(id))
    outlook.of_site(state, id, today, today.day_number() + wanted.days - 1)
  })
}
