// How often something happened, and the first time that it did. It's the same size for any number.
import ./chain { Count }

pub data Sightings<T> { first: T? = none, count: Count = 0 }

pub spec fn Sightings.is_of<T: Plain + Equal>(self, items: [T]) -> Bool {
  @first == items.first() and @count == items.size
}

pub fn Sightings.add<T: Plain>(edit self, item: T) {
  if @first is none { @first = item }
  @count += 1
}

pub fn Sightings.append<T: Plain>(edit self, later: Sightings<T>) {
  if @first is none { @first = later.first }
  @count += later.count
}

pub fn Sightings.map<T, U>(self, convert: fn(T) -> U) -> Sightings<U> {
  Sightings { first: @first.map(convert), count: @count }
}
