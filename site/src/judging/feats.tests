// The feats' hints, and Whip it home. The other feats have files beside this one.
import ../feats { Feat, Score }
import ../helpers/session { Session }
import ../rules/reel { Reel }
import ../units { Units, goal_in_inches }
import ../vector { Vector }

// Does what a feat's hint says, with a fresh tape and referee. `marks` replaces the hint's length.
fn after_hint(feat: Feat, marks: Int? = none) -> Score {
  var session = Session {}
  session.feed_to(600)
  match feat {
    :fold => session.feed_to(2400)
    :waggle => {
      session.feed_to(2400)
      session.tape.shake(:waggle)
    }
    :pop => {
      session.feed_to(2400)
      session.feed_to(300)
    }
    :whip => {
      session.feed_to(marks else 1100)
      session.tape.release()
    }
    :skate => {
      session.tape.hook_on(:table_leg)
      session.run(2.0)
      session.tape.release()
    }
    :upside_down => {
      session.tape.turn_over()
      session.feed_to(1300)
    }
    :bounce => {
      session.feed_to(marks else 1800)
      session.tape.shake(:bounce)
    }
    :long_shot => {
      // This is about as fast as the arrow keys. One sudden drop would bounce the blade into a
      // fold.
      for centimeters in reverse 40..108 {
        session.tape.hold_at(Vector(1.6, F64(centimeters) / 100.0))
        session.run(0.012)
      }

      session.tape.tilt_to(1.0)
      session.run(2.0)
      session.feed_to(marks else 2500)
    }
    :steady_hand => panic("a round earns this one, and not the referee")
  }

  session.run(5.0)
  session.referee.score
}

test "each hint earns its own feat, and no other but the fold that it may need first" {
  feat = each(Feat.all.filter(other => other != :steady_hand))
  expected: List<Feat> = if feat is :waggle | :pop { [:fold, feat] } else { [feat] }
  expect after_hint(feat).done == expected
}

test "a hint in feet and inches is enough, from the first mark at which the gauge meets it" {
  feat = each(Feat.whip, Feat.bounce, Feat.long_shot)
  :with_length(_, _, millimeters, _) = feat.hint() else panic("its hint has a length")
  var reel = Reel()
  while Units.imperial.readings(reel).0 != goal_in_inches(millimeters) { reel.turn(1) }
  expect after_hint(feat, marks: reel.outside).done == [feat]
}

test "the long shot sets a record of its own length" {
  expect after_hint(:long_shot).standout == 2500
}

test "a short whip earns nothing" {
  var session = Session {}
  session.feed_to(900)
  session.tape.release()
  session.run(3.0)
  expect session.referee.score == Score {}
}
