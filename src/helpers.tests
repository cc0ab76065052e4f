import ./basin { Basin }
import ./listing

pub fn basin_of(rows: Str) -> Basin {
  Basin(listing.parse("kind,name,on,km,bank,length_km,storage_hm3\n{rows}"))
}
