// Puts the outlook into words.
import ./rules/outlook { Outlook }

// The sentences of the line by the chart.
pub fn summary(outlook: Outlook) -> List<Text> {
  lasting = outlook.fates.count(fate => fate.dies_out is none)
  var sentences: List<Text> = ["Broods that last if left alone: {lasting} of {outlook.fates.size}."]
  if outlook.greatest_loss() is some(fate) and fate.dies_out is some(year) {
    sentences.push("{fate.brood.name()} dies out in {year}.")
  }

  sentences
}
