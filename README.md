# Odd Server Out

An HTTP service that discovers what is normal among similar servers, asks unusual ones for more
detail, and turns the norms that an owner confirms into desired settings.
