// Shares the pieces of one size out among stock lengths, so that offcuts get used.
import ./length { Sixteenths }

// What the saw takes from between two pieces.
pub const kerf = 1

pub data Cut { name: Text, length: Sixteenths }

// The pieces that come out of one stock length.
pub data StockLength { cuts: List<Cut> }

fn StockLength.used(self) -> Sixteenths { @cuts.sum(cut => cut.length) + (@cuts.size - 1) * kerf }

// The pieces and a saw cut between each two come to no more than the stock.
pub spec fn StockLength.fits(self, stock: Int) -> Bool {
  @cuts.size > 0 and @cuts.sum(cut => cut.length) + @cuts.size - 1 <= stock
}

// Puts each piece, longest first, in the first length that has room for it. That wastes little, but
// isn't always the fewest lengths.
pub fn nest(cuts: [Cut], stock: Sixteenths) -> List<StockLength> {
  require cuts.all(cut => 0 < cut.length <= stock)
  claim every length in result { length.fits(stock) }

  var lengths = List<StockLength>()
  for cut in cuts.sorted_by(it => -it.length) {
    match lengths.find_where(it => it.used() + kerf + cut.length <= stock) {
      some(index) => lengths[index].cuts.push(cut)
      none => lengths.push(StockLength { cuts: [cut] })
    }
  }

  lengths
}
