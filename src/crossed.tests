// A harvested trial that may have been cross-pollinated. A mail that waits through its harvest is
// in alerts.tests.
import calls { Edit }
import test_tabs { css }
import server/scenarios { TestClient, checkpoint, wait }
import ../share/crop { Crop }
import ../share/planting { maize }
import ./account { signed_in }
import ./crops
import ./helpers {
  Farm, booking, flowering, harvesting, last_mail_to, mail_counts, named_farm, noting_clear, on,
  plan_of, revising, setting_margin, sowing,
}
import ./main { play }
import ./page_helpers { downloaded_rows, plots_that, table_badges }
import ./sample_trials { sow_both }

with scenarios, test_tabs

// Returns the id of Hybrids. By then it's August 26, and Sweet was harvested yesterday.
fn harvest_sweet(farm: Farm) -> Text {
  ((hybrids, sweet), bo) = (sow_both(farm), on("08-25", "bo"))
  bo.send(harvesting(bo, sweet, "08-25"))
  wait(24h)
  hybrids
}

test "flowering that's recorded after a neighbor's harvest flags it, and mails its scientist" {
  play(() => {
    (hybrids, ann, since) = (harvest_sweet(named_farm()), signed_in("ann"), checkpoint())
    ann.send(flowering(ann, hybrids, "06-10", "06-19"))
    expect mail_counts(since) == (0, 1)
    mail = last_mail_to("bo", since)
    expect mail.contains("may have been cross-pollinated") and not mail.contains("at risk")
    expect mail.contains("Hybrids") and mail.contains("Jun 18 to Jun 19, 2027")
    expect table_badges(ann) == ["Harvested", "Possibly crossed", "Growing", "At risk"]

    ann.send(harvesting(ann, hybrids, "08-26"))
    expect mail_counts(since) == (0, 1)
    expect downloaded_rows(ann) == [
      "Sweet,Maize,Bo,B1,2027-03-20,2027-06-18,2027-06-27,no,2027-08-25,Harvested,Possibly crossed,",
      `Hybrids,Maize,Ann,"A1, A2",2027-03-01,2027-06-10,2027-06-19,yes,2027-08-26,Harvested,Possibly crossed,`,
    ]

    // The field and the calendar only flag what can still be acted on.
    tab = ann.open_tab("/")
    expect plots_that(tab, ".at-risk") == "" and tab.count(css(".at-risk-list")) == 0
    tab.visit("/calendar")
    expect tab.count(css(".timeline li")) == 2 and tab.count(css(".timeline .flag")) == 0
  })
}

test "a close call gives it no flag, and only a new shared day is mailed" {
  play(() => {
    farm = named_farm()
    _ = farm.manager.send(setting_margin(farm.manager, farm.maize, 7))
    (hybrids, ann, since) = (harvest_sweet(farm), signed_in("ann"), checkpoint())
    (close, crossed) =
      ("Harvested, Growing, Close call", "Harvested, Possibly crossed, Growing, At risk")
    for (first, last, mails, shown) in [
      ("06-04", "06-13", 0, close),
      ("06-09", "06-18", 1, crossed),
      ("06-08", "06-18", 1, crossed),
      ("06-08", "06-17", 1, close),
    ] {
      ann.send(flowering(ann, hybrids, first, last))
      expect mail_counts(since) == (0, mails) and table_badges(ann).join(", ") == shown
    }
  })
}

test "a manager's new figure flags it with no mail" {
  play(() => {
    (farm, dates) = (named_farm(), "03-01 06-01 06-10 09-01")
    hybrids = farm.ann.send(booking("Hybrids", farm.maize, "A1 A2", dates))
    far = farm.bo.send(booking("Far", farm.maize, "D1", dates))
    farm.ann.send(sowing(farm.ann, hybrids, "03-01"))
    farm.bo.send(sowing(farm.bo, far, "03-01"))
    (bo, manager, since) = (on("09-01", "bo"), signed_in("admin"), checkpoint())
    bo.send(harvesting(bo, far, "09-01"))
    _ = manager.send(Server.crops.update(farm.maize, Edit.of(maize, Crop {
      ..maize,
      pollen_distance: 26,
    })))

    expect mail_counts(since) == (1, 0)
    expect table_badges(bo) == ["Growing", "At risk", "Harvested", "Possibly crossed"]
  })
}

test "correcting a harvest mails a harvested neighbor for each day that they newly share" {
  play(() => {
    farm = named_farm()
    ((hybrids, sweet), ann, bo) = (sow_both(farm), on("06-28", "ann"), signed_in("bo"))
    ann.send(flowering(ann, hybrids, "06-10", "06-19"))
    ann.send(harvesting(ann, hybrids, "06-12"))
    bo.send(harvesting(bo, sweet, "06-28"))
    expect table_badges(ann) == ["Harvested", "Harvested"]

    wait(1m)
    since = checkpoint()
    for (date, mails) in [("06-18", 1), ("06-19", 2), ("06-25", 2)] {
      ann.send(harvesting(ann, hybrids, date))
      expect mail_counts(since) == (0, mails)
      expect table_badges(ann) == ["Harvested", "Possibly crossed", "Harvested", "Possibly crossed"]
    }

    renamed = plan_of("Renamed", farm.maize, "A1 A2", "03-01 06-10 06-19 09-01")
    _ = ann.send(revising(ann, hybrids, renamed))
    expect mail_counts(since) == (0, 2)
  })
}

test "its page tells of a close call, but its flag and its mail only of an overlap" {
  play(() => {
    farm = named_farm()
    _ = farm.manager.send(setting_margin(farm.manager, farm.maize, 7))
    late = farm.ann.send(booking("Late", farm.maize, "C1", "03-20 07-05 07-14 09-20"))
    (hybrids, sweet) = sow_both(farm)
    farm.ann.send(sowing(farm.ann, late, "03-20"))
    (ann, bo, since) = (on("08-25", "ann"), signed_in("bo"), checkpoint())
    bo.send(harvesting(bo, sweet, "08-25"))
    ann.send(flowering(ann, late, "07-01", "07-10"))
    expect mail_counts(since) == (0, 0)
    expect table_badges(bo) == ["Growing", "Close call", "Harvested", "Growing"]
    tab = bo.open_tab("/trials/{sweet}")
    close_call = "“Late” (Ann) is 2 m away, and a close call, with 3 days between their flowering and 7 needed. Maize pollen travels 25 m."
    expect tab.texts(css(".risks.close-call strong")) == ["This trial had a close call."]
    expect tab.texts(css(".reason")) == [close_call]

    ann.send(flowering(ann, hybrids, "06-10", "06-19"))
    expect mail_counts(since) == (0, 1)
    mail = last_mail_to("bo", since)
    expect mail.contains("Hybrids")
      and not mail.contains("Late")
      and not mail.contains("close call")
    tab.reload()
    overlap = "“Hybrids” (Ann) is 2 m away, and also flowers from Jun 18 to Jun 19, 2027. Maize pollen travels 25 m."
    expect tab.texts(css(".risks.danger strong")) == ["This trial may have been cross-pollinated."]
    expect tab.texts(css(".reason")) == [overlap, close_call]
    expect tab.texts(css(".facts .badge")) == ["Harvested"]
  })
}

test "a manager's note turns a trial at risk into one that's possibly crossed, with no mail" {
  play(() => {
    ((hybrids, _), ann) = (sow_both(named_farm()), on("06-20", "ann"))
    ann.send(flowering(ann, hybrids, "06-10", "06-19"))
    (manager, since) = (on("09-05", "admin"), checkpoint())
    expect table_badges(manager) == ["Growing", "At risk", "Harvest overdue", "At risk"]
    manager.send(noting_clear(manager, hybrids))
    expect mail_counts(since) == (0, 0)
    expect table_badges(manager) == ["Growing", "At risk", "Harvested", "Possibly crossed"]
    expect manager.open_tab("/").texts(css(".at-risk-list a")) == ["Sweet"]
  })
}
