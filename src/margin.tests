// A crop's flowering margin.
import calls { Edit, ExportCall }
import server/scenarios { Checkpoint, TestClient, checkpoint, last_as_reply }
import ../share/plan { Plan }
import ./helpers {
  Farm, booking, clashes_of_unharvested, farm_with_margin, harvesting, last_mail_to, mail_counts,
  on, plan_of, race, refusal, revising, setting_margin, sowing,
}
import ./main { play }
import ./sample_trials { book_sweet, sow_both, sow_hybrids }
import ./trials

with scenarios

test "a booking keeps the margin from its own crop, before and after" {
  play(() => {
    farm = farm_with_margin(7)
    _ = sow_hybrids(farm)
    flowering = each("06-17 06-26", "05-15 05-25")
    expect refusal(farm.bo, booking("Sweet", farm.maize, "B1", "03-20 {flowering} 09-20"))
      == "That doesn't fit. “Hybrids” (ann) is 2 m away, and a close call, with 6 days between their flowering and 7 needed. Maize pollen travels 25 m."

    (crop_id, apart) = each(
      (copy farm.maize, "06-18 06-27"),
      (copy farm.maize, "05-15 05-24"),
      (copy farm.wheat, "06-17 06-26"),
    )

    _ = farm.bo.send(booking("Sweet", crop_id, "B1", "03-20 {apart} 09-20"))
  })
}

test "of two scientists who book a close call at once, exactly one succeeds" {
  play(() => {
    farm = farm_with_margin(7)
    hybrids = booking("Hybrids", farm.maize, "A1", "03-01 06-01 06-10 09-01")
    sweet = booking("Sweet", farm.maize, "B1", "03-20 06-17 06-26 09-20")
    race([farm.ann.new_call(hybrids), farm.bo.new_call(sweet)], replies => {
      expect replies.count(reply => reply.status() == 200) == 1
      expect farm.ann.send(Server.trials.board()).trials.size == 1
    })
  })
}

test "a close call is mailed when it begins or becomes an overlap, and not when it narrows or eases" {
  play(() => {
    farm = farm_with_margin(7)
    (hybrids, _, ann, since) =
      (sow_hybrids(farm), book_sweet(farm), on("03-09", "ann"), checkpoint())
    ann.send(sowing(ann, hybrids, "03-03"))
    expect clashes_of_unharvested(ann) == [:close_call, :close_call]
      and mail_counts(since) == (0, 1)
    expect last_mail_to("bo", since)
      .contains("a close call, with 5 days between their flowering and 7 needed")

    ann.send(sowing(ann, hybrids, "03-05"))
    expect clashes_of_unharvested(ann) == [:close_call, :close_call]
      and mail_counts(since) == (0, 1)
    ann.send(sowing(ann, hybrids, "03-09"))
    expect clashes_of_unharvested(ann) == [:pollen, :pollen] and mail_counts(since) == (0, 2)
    expect last_mail_to("bo", since).contains("Jun 18 to Jun 18")
    ann.send(sowing(ann, hybrids, "03-05"))
    expect clashes_of_unharvested(ann) == [:close_call, :close_call]
      and mail_counts(since) == (0, 2)
  })
}

fn flowering_until(farm: Farm, hybrids: Str, last_day: Str) -> ExportCall<Plan> {
  revising(
    farm.ann,
    hybrids,
    plan_of("Hybrids", farm.maize, "A1 A2", "03-01 06-01 {last_day} 09-01"),
  )
}

test "only a manager's new margin makes a close call of sown trials, which may then narrow" {
  play(() => {
    farm = farm_with_margin(7)
    (ann, (hybrids, _), since) = (farm.ann, sow_both(farm), checkpoint())
    expect refusal(ann, flowering_until(farm, hybrids, "06-11"))
      .contains("a close call, with 6 days")
    expect ann.send(setting_margin(ann, farm.maize, 8)) fails e and e.kind is :forbidden

    _ = farm.manager.send(setting_margin(farm.manager, farm.maize, 8))
    expect clashes_of_unharvested(ann) == [:close_call, :close_call]
      and mail_counts(since) == (1, 1)
    _ = ann.send(flowering_until(farm, hybrids, "06-17"))
    expect mail_counts(since) == (1, 1)
    expect refusal(ann, flowering_until(farm, hybrids, "06-18"))
      .contains("also flowers from Jun 18")
  })
}

test "a change of dates may ease an overlap to a close call" {
  play(() => {
    farm = farm_with_margin(7)
    (ann, (hybrids, _)) = (farm.ann, sow_both(farm))
    ann.send(sowing(ann, hybrids, "03-09"))
    eased = plan_of("Hybrids", farm.maize, "A1 A2", "03-09 06-09 06-15 09-09")
    _ = ann.send(revising(ann, hybrids, eased))
    expect clashes_of_unharvested(ann) == [:close_call, :close_call]
  })
}

test "an early sowing can't make a close call" {
  play(() => {
    farm = farm_with_margin(7)
    (_, sweet, bo) = (sow_hybrids(farm), book_sweet(farm), on("03-19", "bo"))
    expect refusal(bo, sowing(bo, sweet, "03-19")).contains("a close call, with 6 days")
  })
}

test "a crop that's cleared before it flowers is no close call, whatever the margin" {
  play(() => {
    farm = farm_with_margin(7)
    ((hybrids, _), ann, since) = (sow_both(farm), on("05-31", "ann"), checkpoint())
    ann.send(harvesting(ann, hybrids, "05-31"))
    manager = on("05-31", "admin")
    _ = manager.send(setting_margin(manager, farm.maize, 60))
    expect clashes_of_unharvested(ann) == [] and mail_counts(since) == (0, 0)
  })
}
