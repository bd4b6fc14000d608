# Retries All the Way Down

An HTTP service on Postgres that follows declared calls between payment systems, to expose
multiplying retries, impossible timeouts and routes that could charge a customer twice.
