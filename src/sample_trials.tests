// Trials that several features' scenes begin with. Each helper returns the ids of those it books.
import ./helpers { Farm, booking, on, sowing }

// ## Neighbors
// "Hybrids" is Ann's maize in A1 and A2, which flowers from June 1 to 10, and "Sweet" is Bo's in
// B1, which flowers from June 18 to 27. So there are 7 days between them.

pub fn book_hybrids(farm: Farm) -> Text {
  farm.ann.send(booking("Hybrids", farm.maize, "A1 A2", "03-01 06-01 06-10 09-01"))
}

pub fn sow_hybrids(farm: Farm) -> Text {
  id = book_hybrids(farm)
  farm.ann.send(sowing(farm.ann, id, "03-01"))
  id
}

pub fn book_sweet(farm: Farm) -> Text {
  farm.bo.send(booking("Sweet", farm.maize, "B1", "03-20 06-18 06-27 09-20"))
}

pub fn sow_hybrids_and_book_sweet(farm: Farm) -> (Text, Text) {
  (sow_hybrids(farm), book_sweet(farm))
}

// By then it's March 20.
pub fn sow_both(farm: Farm) -> (Text, Text) {
  ((hybrids, sweet), bo) = (sow_hybrids_and_book_sweet(farm), on("03-20", "bo"))
  bo.send(sowing(bo, sweet, "03-20"))
  (hybrids, sweet)
}

// ## One after the other
// "First" is Ann's wheat in A1, due on March 4, and "Second" is Bo's wheat there, to be sown on
// April 4, the day after First's rest would end.

pub fn book_first(farm: Farm) -> Text {
  farm.ann.send(booking("First", farm.wheat, "A1", "03-01 03-02 03-03 03-04"))
}

pub fn sow_first(farm: Farm) -> Text {
  id = book_first(farm)
  farm.ann.send(sowing(farm.ann, id, "03-01"))
  id
}

pub fn book_second(farm: Farm) -> Text {
  farm.bo.send(booking("Second", farm.wheat, "A1", "04-04 05-01 05-02 06-01"))
}
