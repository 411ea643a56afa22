// The station's records and guests. Every name is invented.
import ./problem { Item, Length }

// Each track is a title and its artist.
pub const tracks: List<(Text, Text)> = [
  ("Last Bus to Saltby", "The Timetables"),
  ("Kettle On", "Marjorie Vane"),
  ("Low Tide Motel", "Harbor Lights Out"),
  ("You, Me and the Ring Road", "Desmond Achebe Trio"),
  ("Secondhand Summer", "The Paper Rounds"),
  ("Allotment Blues", "Big Hattie Crowe"),
  ("Tuesday, Probably", "Mild Peril"),
  ("Pylons in Love", "Substation Nine"),
  ("Don't Wait Up, Doreen", "Sonny Tarbuck"),
  ("Fog on the Bypass", "Ines Calloway"),
  ("A Waltz for the Night Shift", "Orla Penhale"),
  ("Borrowed Umbrella", "The Scattered Showers"),
  ("Launderette Serenade", "Rinse & Rita"),
  ("Two Sugars", "Little Winston Fay"),
  ("The Long Way to the Shops", "Anouk Brandreth"),
  ("Lido in November", "Cold Plunge Club"),
  ("Please Hold", "The Extensions"),
  ("Moth at the Window", "Tamsin Okoro"),
  ("Platform Four Forever", "Replacement Service"),
  ("Nobody's Bicycle", "Pilar Quill"),
  ("Marmalade Morning", "The Toast Racks"),
  ("Back by Teatime", "Gus Lindqvist"),
  ("Caravan of One", "Dusty Awning"),
  ("Lighthouse Keeper's Day Off", "North Utsire"),
  ("Slow Puncture", "The Inner Tubes"),
  ("All the Good Biscuits", "Mabel & the Maybes"),
  ("Postcard, No Stamp", "Yusuf Larkin"),
  ("Disco at the Village Hall", "Stacking Chairs"),
  ("What the Heron Saw", "Fenella Marsh"),
  ("Sorry About the Hedge", "Good Neighbors Brass"),
  ("One More Lap of the Pond", "Pedalo"),
  ("Radiator Song", "Kit Amankwah"),
]

// Each guest is a name and a claim to fame.
pub const guests: List<(Text, Text)> = [
  ("Mina Holt", "Keeper of the town hall bees"),
  ("Councillor Platt", "With just a word on parking"),
  ("Dr. Ayo Fenwick", "Historian of the mini roundabout"),
  ("Bernard Oakes", "Grower of a very long leek"),
  ("Sister Agnes", "County darts champion"),
  ("Priya Lamb", "Author of a nine-volume memoir"),
  ("Captain Rudge", "Late of the chain ferry"),
  ("Wendeline Cho", "Collector of doorbells"),
]

pub fn song(track: (Text, Text), length: Length) -> Item {
  Item { kind: :song, title: track.0, credit: track.1, length }
}
