// Recording flowering.
import server/scenarios { checkpoint }
import ../share/schedule { Span, dates, day }
import ./account { signed_in }
import ./helpers {
  booking, clashes_of_unharvested, farm_with_margin, flowering, harvesting, last_mail_to,
  mail_counts, noting_clear, on, open_farm, plan_of, race, refusal, revising, shown, sowing,
}
import ./main { play }
import ./sample_trials { book_sweet, sow_both, sow_first, sow_hybrids }
import ./trials

with scenarios

fn days(first: Str, last: Str) -> Span { Span { first: day(first), last: day(last) } }

test "late flowering is saved and flagged, and each day that it newly shares is mailed" {
  play(() => {
    ((hybrids, _), ann, since) = (sow_both(open_farm()), on("06-10", "ann"), checkpoint())
    ann.send(flowering(ann, hybrids, "06-10", "06-19"))
    expect clashes_of_unharvested(ann) == [:pollen, :pollen] and mail_counts(since) == (0, 1)
    expect last_mail_to("bo", since).contains("Jun 18 to Jun 19")
    expect shown(ann, hybrids).planting.schedule == dates("03-01 06-10 06-19 09-01")

    ann.send(flowering(ann, hybrids, "06-10", "06-21"))
    expect mail_counts(since) == (0, 2)
    ann.send(flowering(ann, hybrids, "06-10", "06-17"))
    expect clashes_of_unharvested(ann) == [] and mail_counts(since) == (0, 2)
    expect shown(ann, hybrids).planting.expected_flowering == days("06-01", "06-10")
  })
}

test "only a sown trial's scientist records it, from its sowing through its planned harvest" {
  play(() => {
    farm = open_farm()
    (hybrids, sweet) = (sow_hybrids(farm), book_sweet(farm))
    (ann, bo) = (on("06-10", "ann"), signed_in("bo"))
    for other in [copy bo, signed_in("admin")] {
      expect other.send(flowering(other, hybrids, "06-10", "06-19")) fails e
        and e.kind is :forbidden
    }

    expect refusal(bo, flowering(bo, sweet, "06-10", "06-19"))
      == "Record this trial's sowing first."
    for (first, last, reason) in [
      ("06-11", "06-19", "That day hasn't come yet."),
      ("02-28", "06-19", "That's before it was sown."),
      ("06-10", "06-09", "Flowering can't end before it starts."),
      (
        "06-10",
        "09-02",
        "That's after its planned harvest. If that has moved, change the trial first.",
      ),
    ] {
      expect refusal(ann, flowering(ann, hybrids, first, last)) == reason
    }

    ann.send(flowering(ann, hybrids, each("06-10", "03-01"), "09-01"))
  })
}

test "early flowering is saved too, and then only a correction moves it, or a harvest cuts it short" {
  play(() => {
    farm = open_farm()
    ((_, sweet), bo, since) = (sow_both(farm), on("06-12", "bo"), checkpoint())
    bo.send(flowering(bo, sweet, "06-09", "06-18"))
    expect clashes_of_unharvested(bo) == [:pollen, :pollen] and mail_counts(since) == (1, 0)
    expect last_mail_to("ann", since).contains("Jun 9 to Jun 10")

    bo.send(sowing(bo, sweet, "03-25"))
    expect shown(bo, sweet).planting.schedule == dates("03-25 06-09 06-18 09-20")
    expect refusal(bo, sowing(bo, sweet, "06-10")) == "That's after its recorded flowering began."
    moved = plan_of("Sweet", farm.maize, "B1", "03-25 {each("06-18 06-27", "06-09 06-17")} 09-20")
    expect refusal(bo, revising(bo, sweet, moved)).starts_with("Its flowering is recorded.")

    expect refusal(bo, harvesting(bo, sweet, "06-08"))
      == "That's before its recorded flowering began."
    bo.send(harvesting(bo, sweet, "06-12"))
    expect shown(bo, sweet).planting.flowering() == days("06-09", "06-12")
    expect clashes_of_unharvested(bo) == [:pollen] and mail_counts(since) == (1, 0)
    expect refusal(bo, flowering(bo, sweet, "06-09", "06-11"))
      == "This trial has already been harvested."
  })
}

test "a trial keeps its record when it's renamed, or its planned harvest is changed" {
  play(() => {
    farm = open_farm()
    (hybrids, ann) = (sow_hybrids(farm), on("06-10", "ann"))
    ann.send(flowering(ann, hybrids, "06-10", "06-19"))
    asked = "03-01 06-10 06-19 {each("09-01", "09-09", "06-19")}"
    _ = ann.send(revising(ann, hybrids, plan_of("Renamed", farm.maize, "A1 A2", asked)))
    ann.send(harvesting(ann, hybrids, "06-10"))
    _ = ann.send(revising(ann, hybrids, plan_of("Cut", farm.maize, "A1 A2", asked)))
    now = shown(ann, hybrids)
    expect now.name == "Cut" and now.planting.schedule == dates(asked)
    expect now.planting.expected_flowering == days("06-01", "06-10")
  })
}

test "flowering after the planned harvest needs that put off, which the plot's next trial limits" {
  play(() => {
    farm = open_farm()
    hybrids = sow_hybrids(farm)
    _ = farm.bo.send(booking("Next", farm.wheat, "A1", "09-10 10-01 10-02 11-01"))
    ann = on("09-03", "ann")
    expect refusal(ann, flowering(ann, hybrids, "09-02", "09-09"))
      .contains("after its planned harvest")
    too_late = plan_of("Hybrids", farm.maize, "A1 A2", "03-01 06-01 06-10 09-10")
    expect refusal(ann, revising(ann, hybrids, too_late)).contains("“Next” (bo) holds A1")

    put_off = plan_of("Hybrids", farm.maize, "A1 A2", "03-01 06-01 06-10 09-09")
    _ = ann.send(revising(ann, hybrids, put_off))
    ann.send(flowering(ann, hybrids, "09-02", "09-09"))
    expect refusal(ann, flowering(ann, hybrids, "09-02", "09-10"))
      .contains("after its planned harvest")
  })
}

test "a record makes a close call, until the neighbor's is recorded too" {
  play(() => {
    ((hybrids, sweet), ann, since) =
      (sow_both(farm_with_margin(7)), on("06-04", "ann"), checkpoint())
    ann.send(flowering(ann, hybrids, "06-04", "06-13"))
    expect clashes_of_unharvested(ann) == [:close_call, :close_call]
      and mail_counts(since) == (0, 1)
    expect last_mail_to("bo", since).contains("4 days between their flowering and 7 needed")

    bo = on("06-16", "bo")
    bo.send(flowering(bo, sweet, "06-16", "06-25"))
    expect clashes_of_unharvested(bo) == [] and mail_counts(since) == (0, 1)
  })
}

test "a trial that was entered as sown can have a record, whatever it clashes with" {
  play(() => {
    farm = open_farm()
    (_, since) = (book_sweet(farm), checkpoint())
    entered = plan_of("Winter", farm.maize, "A1", "01-01 04-01 04-10 09-01")
    id = farm.ann.send(Server.trials.book(entered, true))
    farm.ann.send(flowering(farm.ann, id, "03-01", "06-18"))
    expect clashes_of_unharvested(farm.ann) == [:pollen, :pollen] and mail_counts(since) == (0, 1)
  })
}

test "so can an overdue one, until its plots are noted clear" {
  play(() => {
    farm = open_farm()
    (first, ann) = (sow_first(farm), on("03-10", "ann"))
    expect refusal(ann, flowering(ann, first, "03-05", "03-05"))
      .contains("after its planned harvest")
    ann.send(flowering(ann, first, "03-03", "03-04"))
    farm.manager.send(noting_clear(farm.manager, first))
    expect refusal(ann, flowering(ann, first, "03-02", "03-04"))
      == "This trial has already been harvested."
  })
}

test "if two neighbors record flowering at once, both are saved, and whoever was first is mailed" {
  play(() => {
    (hybrids, sweet) = sow_both(open_farm())
    (ann, bo, since) = (on("06-12", "ann"), signed_in("bo"), checkpoint())
    (anns, bos) =
      (flowering(ann, hybrids, "06-05", "06-14"), flowering(bo, sweet, "06-12", "06-21"))
    race([ann.new_call(anns), bo.new_call(bos)], replies => {
      expect replies.all(reply => reply.status() == 200)
      expect clashes_of_unharvested(ann) == [:pollen, :pollen]
    })

    expect mail_counts(since) is (1, 0) | (0, 1)
  })
}
