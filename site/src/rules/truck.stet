// A truck, and what it costs to run. Money is in whole rupees unless its type says otherwise.
import ./clock { Hour, hours_a_day }
import ./roads { Km }

pub type Tonnes = Decimal(1) where 0.1 <= it <= 99.0, "Enter from 0.1 to 99 tonnes."
pub type KmADay = Int where 50 <= it <= 1000, "Enter from 50 to 1,000 km."
pub type HandlingHours = Int where 0 <= it <= 48, "Enter from 0 to 48 hours."
pub type DieselPrice = Decimal(2) where 1.0 <= it <= 500.0, "Enter from ₹1 to ₹500."
pub type KmALitre = Decimal(1) where 1.0 <= it <= 30.0, "Enter from 1 to 30 km a litre."
pub type WearRate = Decimal(2) where 0.0 <= it <= 100.0, "Enter from ₹0 to ₹100."
pub type DayRate = Int where 0 <= it <= 50_000, "Enter from ₹0 to ₹50,000."

// The defaults describe a typical ten-wheeler.
pub data Truck {
  capacity: Tonnes = 16.0,
  pace: KmADay = 400,
  handling_hours: HandlingHours = 6,
  diesel_price: DieselPrice = 92.0,
  loaded_mileage: KmALitre = 4.0,
  empty_mileage: KmALitre = 5.0,
  wear_per_km: WearRate = 4.0,
  crew_per_day: DayRate = 1800,
}

// This rounds up, so that no advice counts on driving faster than the stated pace.
pub fn Truck.hours_to_drive(self, km: Km) -> Hour {
  claim (result - 1) * @pace < km * hours_a_day <= result * @pace

  (km * hours_a_day).ceil_div(@pace)
}

pub fn Truck.diesel_for(self, km: Km, is_loaded: Bool) -> Int {
  // The price is in paise and the mileage in tenths of a km, which leaves a factor of ten.
  mileage = if is_loaded { @loaded_mileage } else { @empty_mileage }
  (km * @diesel_price.units).ceil_div(mileage.units * 10)
}

pub fn Truck.wear_for(self, km: Km) -> Int { (km * @wear_per_km.units).ceil_div(100) }

// Taking one running total from another makes a day cost the same however it's cut into legs.
pub fn Truck.crew_between(self, start: Hour, end: Hour) -> Int {
  end * @crew_per_day / hours_a_day - start * @crew_per_day / hours_a_day
}
