# Days in Each Country

An HTTP service that turns one traveler's border crossings into day counts under rolling and yearly
limits.
