// The made-up table of typical offers. As on real roads, a load into a town with little trade pays
// well, and a load out of one pays badly.
import ./load { Load, Price }
import ./towns { Town }
import ./truck { Tonnes }

fn lane(goods: Str, from: Town, to: Town, tonnes: Tonnes, price: Price) -> Load {
  Load { goods, from, to, tonnes, price }
}

pub const all: List<Load> = [
  lane("Floor tiles", :ahmedabad, :mumbai, 21.0, 33_000),
  lane("Denim", :ahmedabad, :delhi, 12.0, 40_000),
  lane("Dyes", :ahmedabad, :indore, 9.0, 16_000),
  lane("Salt", :ahmedabad, :nagpur, 16.0, 42_000),
  lane("Solar panels", :ahmedabad, :jaisalmer, 14.0, 31_000),
  lane("Groundnuts", :ahmedabad, :pune, 15.0, 34_000),
  lane("Machine tools", :bengaluru, :chennai, 12.0, 16_000),
  lane("Coffee", :bengaluru, :mumbai, 15.0, 45_000),
  lane("Garments", :bengaluru, :hyderabad, 7.0, 18_000),
  lane("Tomatoes", :bengaluru, :kochi, 10.0, 24_000),
  lane("Granite", :bengaluru, :pune, 24.0, 55_000),
  lane("Biscuits", :bengaluru, :panaji, 14.0, 32_000),
  lane("Tyres", :chennai, :hyderabad, 15.0, 31_000),
  lane("Car parts", :chennai, :pune, 12.0, 50_000),
  lane("Paper", :chennai, :bengaluru, 9.0, 15_000),
  lane("Cement", :chennai, :kochi, 25.0, 54_000),
  lane("Pumps", :chennai, :vizag, 14.0, 38_000),
  lane("Leather", :chennai, :nagpur, 16.0, 56_000),
  lane("Ferro alloys", :cuttack, :raipur, 16.0, 23_000),
  lane("Aluminium", :cuttack, :kolkata, 20.0, 22_000),
  lane("Rice", :cuttack, :vizag, 12.0, 17_000),
  lane("Appliances", :delhi, :jaipur, 9.0, 12_000),
  lane("Basmati", :delhi, :ahmedabad, 16.0, 48_000),
  lane("Plastics", :delhi, :kanpur, 14.0, 25_000),
  lane("Cycles", :delhi, :patna, 15.0, 61_000),
  lane("Tractor parts", :delhi, :indore, 21.0, 55_000),
  lane("Apples", :delhi, :nagpur, 12.0, 52_000),
  lane("Medicines", :hyderabad, :mumbai, 9.0, 26_000),
  lane("Maize", :hyderabad, :pune, 16.0, 30_000),
  lane("Seeds", :hyderabad, :nagpur, 14.0, 24_000),
  lane("Cables", :hyderabad, :bengaluru, 15.0, 29_000),
  lane("Granite", :hyderabad, :chennai, 25.0, 44_000),
  lane("Chemicals", :hyderabad, :vizag, 12.0, 28_000),
  lane("Soya meal", :indore, :ahmedabad, 16.0, 20_000),
  lane("Wheat", :indore, :mumbai, 22.0, 36_000),
  lane("Namkeen", :indore, :jaipur, 7.0, 20_000),
  lane("Pulses", :indore, :nagpur, 15.0, 22_000),
  lane("Cooking oil", :indore, :jabalpur, 12.0, 24_000),
  lane("Green peas", :jabalpur, :nagpur, 9.0, 10_000),
  lane("Marble", :jabalpur, :kanpur, 20.0, 25_000),
  lane("Timber", :jabalpur, :indore, 15.0, 21_000),
  lane("Tamarind", :jagdalpur, :raipur, 9.0, 9_000),
  lane("Iron ore", :jagdalpur, :vizag, 25.0, 16_000),
  lane("Timber", :jagdalpur, :vizag, 14.0, 11_000),
  lane("Marble", :jaipur, :ahmedabad, 24.0, 44_000),
  lane("Mustard oil", :jaipur, :kanpur, 15.0, 26_000),
  lane("Carpets", :jaipur, :delhi, 7.0, 11_000),
  lane("Pipes", :jaipur, :jaisalmer, 16.0, 34_000),
  lane("Bearings", :jaipur, :indore, 12.0, 26_000),
  lane("Sandstone", :jaisalmer, :jaipur, 24.0, 28_000),
  lane("Gypsum", :jaisalmer, :ahmedabad, 16.0, 20_000),
  lane("Footwear", :kanpur, :delhi, 9.0, 18_000),
  lane("Fertiliser", :kanpur, :patna, 16.0, 35_000),
  lane("Detergent", :kanpur, :jabalpur, 14.0, 26_000),
  lane("Sugar", :kanpur, :jaipur, 21.0, 32_000),
  lane("Potatoes", :kanpur, :nagpur, 15.0, 36_000),
  lane("Rubber", :kochi, :chennai, 15.0, 27_000),
  lane("Spices", :kochi, :bengaluru, 7.0, 15_000),
  lane("Coir", :kochi, :panaji, 10.0, 28_000),
  lane("Jute bags", :kolkata, :raipur, 15.0, 45_000),
  lane("Tea", :kolkata, :nagpur, 12.0, 49_000),
  lane("Wire rod", :kolkata, :patna, 22.0, 43_000),
  lane("Paint", :kolkata, :cuttack, 9.0, 18_000),
  lane("Plywood", :kolkata, :kanpur, 16.0, 57_000),
  lane("Polymers", :mumbai, :ahmedabad, 16.0, 28_000),
  lane("Machinery", :mumbai, :nagpur, 14.0, 37_000),
  lane("Steel coils", :mumbai, :pune, 25.0, 13_000),
  lane("Electronics", :mumbai, :hyderabad, 7.0, 23_000),
  lane("Furniture", :mumbai, :panaji, 12.0, 31_000),
  lane("Lubricants", :mumbai, :indore, 15.0, 30_000),
  lane("Oranges", :nagpur, :hyderabad, 14.0, 24_000),
  lane("Cotton bales", :nagpur, :mumbai, 15.0, 39_000),
  lane("Transformers", :nagpur, :patna, 16.0, 59_000),
  lane("Steel bars", :nagpur, :pune, 22.0, 46_000),
  lane("Pulses", :nagpur, :indore, 9.0, 18_000),
  lane("Cement", :nagpur, :jagdalpur, 16.0, 36_000),
  lane("Cashews", :panaji, :pune, 7.0, 11_000),
  lane("Fish meal", :panaji, :bengaluru, 14.0, 20_000),
  lane("Maize", :patna, :kolkata, 16.0, 22_000),
  lane("Makhana", :patna, :kanpur, 7.0, 14_000),
  lane("Car parts", :pune, :chennai, 12.0, 47_000),
  lane("Onions", :pune, :bengaluru, 16.0, 42_000),
  lane("Sugar", :pune, :hyderabad, 21.0, 34_000),
  lane("Engines", :pune, :nagpur, 15.0, 33_000),
  lane("Groceries", :pune, :panaji, 9.0, 20_000),
  lane("Steel bars", :raipur, :nagpur, 16.0, 16_000),
  lane("Rice", :raipur, :vizag, 15.0, 29_000),
  lane("Sponge iron", :raipur, :cuttack, 25.0, 41_000),
  lane("Groceries", :raipur, :jagdalpur, 9.0, 14_000),
  lane("Fertiliser", :vizag, :raipur, 16.0, 30_000),
  lane("Steel plate", :vizag, :hyderabad, 24.0, 40_000),
  lane("Prawn feed", :vizag, :kolkata, 14.0, 40_000),
  lane("Cashews", :vizag, :chennai, 9.0, 28_000),
  lane("Urea", :vizag, :nagpur, 15.0, 41_000),
]
