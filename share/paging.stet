// How many days Loads shows at a time, when too much is booked to show it all.
pub const days_at_a_time = 31
