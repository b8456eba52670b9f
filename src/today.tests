import calls { Edit }
import server/scenarios { wait }
import ../share/schedule { day }
import ./farm
import ./helpers { booking, open_farm, refusal, sowing }
import ./main { play }
import ./trials

test "the farm's day begins in its own time zone" {
  evening = time.parse("2027-03-01T20:00:00Z") else never
  expect today_at(Field {}, evening) == day("03-01")
  expect today_at(Field { time_zone: "Pacific/Auckland" }, evening) == day("03-02")
}

test "and that decides what can be booked and recorded" with scenarios {
  play(() => {
    farm = open_farm()
    id = farm.ann.send(booking("Hybrids", farm.maize, "A1"))
    wait(12h)
    expect refusal(farm.ann, sowing(farm.ann, id, "03-02")) == "That day hasn't come yet."
    far_east = Field { time_zone: "Pacific/Auckland" }
    _ = farm.manager.send(Server.farm.set_layout(Edit.of(Field {}, far_east)))
    expect farm.bo.send(Server.trials.board()).today == day("03-02")
    expect refusal(farm.bo, booking("Durum", farm.wheat, "F1", "03-01 06-01 06-10 09-01"))
      == "That day has passed."
    farm.ann.send(sowing(farm.ann, id, "03-02"))
  })
}
