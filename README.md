# Salon Offers on Ship Time

An HTTP service that publishes a cruise salon's daily offers relative to port calls.
