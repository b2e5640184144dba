import ./drive { Drive }
import ./helpers { drive_with, wishes_of }
import ./wanted { Collection, collect }

// Each need's destination, size and holders.
pub fn needs_of(collection: Collection) -> List<(Text, Int, List<Size>)> {
  collection.needs.map(need => (need.destination, need.version.size, need.version.holders()))
}

// Where a lender's one file of 5 bytes goes, given the text of the borrower's listing. The list is
// empty if the file isn't fetched.
pub fn destinations_for(want: Str, lent: Str, own: Str) -> List<Text> {
  lenders = [drive_with("ana", [(lent, 5)])]
  collect(wishes_of([want]), lenders, Drive.read("me", own).listing).needs
    .map(need => need.destination)
}
