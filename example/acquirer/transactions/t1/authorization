{"transaction_id":"t1","transaction_date":"2026-02-01"}
