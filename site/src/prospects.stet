// Puts the outlook into words.
import ./rules/broods { Brood, Cohort }
import ./rules/outlook { Outlook }

// The sentences of the line by the chart.
pub fn summary(outlook: Outlook) -> List<Text> {
  lasting = outlook.fates.count(fate => fate.dies_out is none)
  var sentences: List<Text> = ["Broods that last if left alone: {lasting} of {outlook.fates.size}."]
  if outlook.greatest_loss() is some(fate) and fate.dies_out is some(year) {
    sentences.push("{fate.brood.name()} dies out in {year}.")
  }

  sentences
}

// A brood that's underground, and what's in store for it.
pub data Prospect { brood: Brood, size: Int, eaten: Int, dies_out: Int? }

// These go from the soonest to the latest.
pub fn underground(cohorts: [Cohort], outlook: Outlook) -> List<Prospect> {
  broods.forecast(cohorts).map(due => {
    next = outlook.emergences.first_where(emergence => emergence.brood == due.brood)
      else panic("the outlook has missed a summer")
    fate = outlook.fate_of(due.brood) else panic("the outlook has missed a brood")
    Prospect { brood: due.brood, size: due.size, eaten: next.eaten, dies_out: fate.dies_out }
  })
}

pub fn Prospect.describe(self) -> Text {
  fate = if @dies_out is some(year) { "Dies out in {year}." } else { "Lasts." }
  "{@brood.name()}: {@size.with_commas()} in {@brood.summer}. The birds will eat {@eaten.with_commas()}. {fate}"
}
