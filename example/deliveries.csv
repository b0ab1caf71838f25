transaction_id,delivery_date
t3,2026-11-10
