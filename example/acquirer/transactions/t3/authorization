{"transaction_id":"t3","transaction_date":"2026-02-01"}
