// What it means for two contracts to have the same rows in force, and what follows for the lookups.
part of contract

pub spec fn have_same_rows_on(day: Date, a: Contract, b: Contract) -> Bool {
  (every name: Text { a.surcharge(name, day) == b.surcharge(name, day) })
    and (every prefix: Text { a.area(prefix, day) == b.area(prefix, day) })
    and every name: Text {
      match (a.services.get(name), b.services.get(name)) {
        (some(first), some(second)) => are_alike_on(day, first, second)
        (some(only), none) | (none, some(only)) => only.tariff(day) is none
        (none, none) => true
      }
    }
}

spec fn Contract.area(self, prefix: Str, day: Date) -> Area? {
  @zones_by_prefix.get(prefix)?.on(day)?.value
}

pub spec fn are_alike_on(day: Date, a: Service, b: Service) -> Bool {
  a.tariff(day) == b.tariff(day)
    and a.fuel_percent(day) == b.fuel_percent(day)
    and has_rates_of(day, a, b)
    and has_rates_of(day, b, a)
}

// Each of the other's rates that's in force is in force for this service too.
spec fn has_rates_of(day: Date, service: Service, other: Service) -> Bool {
  every zone, rates in other.rates_by_zone {
    every bracket in rates.brackets {
      if bracket.prices.on(day) is some(rate) {
        service.rates_by_zone.get(zone) is some(own) and any twin in own.brackets {
          twin.up_to == bracket.up_to and twin.prices.on(day)?.value == rate.value
        }
      }
    }
  }
}

pub proof fn same_zone(day: Date, a: Contract, b: Contract, postal_code: Str) {
  require have_same_rows_on(day, a, b)
  claim a.zone_of(postal_code, day) == b.zone_of(postal_code, day)

  keeps_zone(day, a, b, postal_code)
  keeps_zone(day, b, a, postal_code)
}

proof fn keeps_zone(day: Date, a: Contract, b: Contract, postal_code: Str) {
  require every prefix: Text { a.area(prefix, day) == b.area(prefix, day) }
  claim if a.zone_of(postal_code, day) is some(zone) { b.zone_of(postal_code, day) == zone }

  prove every prefix, areas in b.zones_by_prefix {
    if covers(prefix, areas, postal_code, day) {
      a.zones_by_prefix.get(prefix) is some(twin) and covers(prefix, twin, postal_code, day)
    }
  }
}

pub proof fn same_list_price(day: Date, a: Service, b: Service, zone: Str, weight: Weight) {
  require are_alike_on(day, a, b)
  claim a.list_price(zone, weight, day) == b.list_price(zone, weight, day)
}
