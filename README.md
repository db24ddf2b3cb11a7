# Telescope focusing sessions

An HTTP service that tells a robotic telescope where to move its focuser next.
