{"transaction_id":"t2","transaction_date":"2026-02-01"}
