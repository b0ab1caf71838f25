{"transaction_id":"t2","delivery_date":"2026-03-15"}
