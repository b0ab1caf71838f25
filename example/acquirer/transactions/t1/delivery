{"transaction_id":"t1","delivery_date":"2026-03-15"}
