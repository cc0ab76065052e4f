// A stop is a place that a dam's chain or its flood has a row for, if the water gets there.
import ./basin { Basin }
import ./drainage { outlet }

// Every dam, gauge and town is one, apart from the dam that the water comes from. So is the outlet.
pub fn is_stop(basin: Basin, dam: Int, place: Int) -> Bool {
  place == outlet or (place != dam and basin.feature_at(place) is not none)
}

// What a row calls its stop. A further riverfront names its town too.
pub fn name_of(basin: Basin, place: Int) -> Text {
  if place == outlet { return "Outlet" }
  feature = basin.feature_at(place) else panic("a stop is a feature or the outlet")
  if not feature.is_further_riverfront() { return feature.full_name() }
  town = basin.main_feature_at(place) else panic("a main place has a feature")
  "{feature.full_name()}, part of {town.full_name()}"
}
