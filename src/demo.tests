// A busy farm, for trying the app with `stet eval` and for tests that visit every screen.
import calls { Edit }
import server/scenarios { TestClient, anonymous, checkpoint, wait }
import ../share/crop { Color, Crop }
import ../share/field { Field, plots }
import ../share/plan { Plan }
import ./account { mailed_code, signed_in }
import ./crops
import ./farm
import ./helpers { plan_of, sowing }
import ./people
import ./reset
import ./roles { Role }
import ./trials

pub data Demo {
  manager: TestClient,
  amara: TestClient,
  tomas: TestClient,
  late: Text,
  at_risk: Text,
}

// By the end it's March 11, and Amara's late sowing has put Tomás's maize at risk.
pub fn busy_farm() -> Demo {
  manager = hire("Greta Lindqvist", "greta", :manager)
  (amara, tomas, mei) =
    (hire("Amara Okafor", "amara"), hire("Tomás Rivera", "tomas"), hire("Mei Tanaka", "mei"))
  field = Field {
    columns: 12,
    rows: 7,
    plot_width: 20.0,
    plot_length: 18.0,
    closed: plots("K1 L1 L2"),
  }

  _ = manager.send(Server.farm.set_layout(Edit.of(Field {}, field)))
  maize = list_crop(manager, "Maize", 60, 365, :gold)
  wheat = list_crop(manager, "Wheat", 5, 180, :brown)
  canola = list_crop(manager, "Canola", 50, 730, :green)
  beans = list_crop(manager, "Faba bean", 30, 540, :violet)
  sunflower = list_crop(manager, "Sunflower", 90, 730, :orange)

  for (scientist, begun) in [
    (
      copy mei,
      plan_of(
        "Rust resistance, year 2",
        wheat,
        "E1 F1 G1 E2 F2 G2",
        "2026-10-12 05-08 05-20 07-15",
      ),
    ),
    (
      copy tomas,
      plan_of("Winter oil yield", canola, "J4 K4 J5 K5", "2026-09-05 03-05 04-10 06-28"),
    ),
    (
      copy amara,
      plan_of("Frost-hardy beans", beans, "A6 B6 A7 B7", "2026-11-02 04-12 05-10 07-20"),
    ),
    (
      copy tomas,
      plan_of(
        "Inbred lines 2026",
        maize,
        "G6 H6 G7 H7",
        "2026-04-20 2026-07-01 2026-07-18 2026-09-30",
      ),
    ),
  ] {
    _ = scientist.send(Server.trials.book(begun, true))
  }

  late = book(
    amara,
    plan_of("Drought-tolerant hybrids", maize, "A1 B1 A2 B2", "03-03 05-24 06-08 08-20"),
  )
  at_risk =
    book(tomas, plan_of("Sweet corn isolation", maize, "C3 D3 C4 D4", "03-24 06-12 06-26 09-05"))
  _ = book(mei, plan_of("High-oleic crosses", sunflower, "K7 L7", "04-18 07-02 07-24 09-18"))
  _ = book(amara, plan_of("Spring nitrogen rates", wheat, "H3 I3 H4", "03-18 06-02 06-14 08-05"))
  wait(24h * 10)
  amara.send(sowing(amara, late, "03-11"))
  Demo { manager, amara, tomas, late, at_risk }
}

fn hire(name: Str, login: Str, role: Role = :scientist) -> TestClient {
  since = checkpoint()
  signed_in("admin").send(Server.people.invite(name, "{login}@example.com", role))
  anonymous().send(Server.reset.set_password(mailed_code(login, since), "a-password"))
  signed_in(login)
}

fn list_crop(
  manager: TestClient,
  name: Str,
  pollen_distance: Int,
  rest_days: Int,
  color: Color,
) -> Text {
  manager.send(Server.crops.add(Crop { name, pollen_distance, rest_days, color }))
}

fn book(scientist: TestClient, new: Plan) -> Text { scientist.send(Server.trials.book(new, false)) }
