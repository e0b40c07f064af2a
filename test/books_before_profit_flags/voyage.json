{"voyage":"V1","ship":"A","route":"R","status":"finished","flags":["invoice_awaited"],"departure":"2006-03-21T16:00:00.000Z","expected_finish":"2026-04-10T16:00:00.000Z","arrival":"2026-04-10T16:00:00.000Z","actual":{"revenue":200000.00,"fuel_cost":0.00,"expenses":8100.00,"accrued":100.00,"profit":191900.00,"fuel_tonnes":0.000,"short_tonnes":0.000,"short_cost":0.00},"months":[{"month":"2026-01","is_closed":true,"own":{"revenue":846.42,"fuel_cost":0.00,"expenses":0.00,"accrued":0.00,"profit":846.42,"fuel_tonnes":0.000,"short_tonnes":0.000,"short_cost":0.00},"corrections":{"revenue":197269.62,"fuel_cost":0.00,"expenses":0.00,"accrued":0.00,"profit":197269.62,"fuel_tonnes":0.000,"short_tonnes":0.000,"short_cost":0.00},"total":{"revenue":198116.04,"fuel_cost":0.00,"expenses":0.00,"accrued":0.00,"profit":198116.04,"fuel_tonnes":0.000,"short_tonnes":0.000,"short_cost":0.00},"has_shortfall":false},{"month":"2026-02","is_closed":true,"own":{"revenue":764.51,"fuel_cost":0.00,"expenses":0.00,"accrued":0.00,"profit":764.51,"fuel_tonnes":0.000,"short_tonnes":0.000,"short_cost":0.00},"corrections":{"revenue":0.00,"fuel_cost":0.00,"expenses":0.00,"accrued":0.00,"profit":0.00,"fuel_tonnes":0.000,"short_tonnes":0.000,"short_cost":0.00},"total":{"revenue":764.51,"fuel_cost":0.00,"expenses":0.00,"accrued":0.00,"profit":764.51,"fuel_tonnes":0.000,"short_tonnes":0.000,"short_cost":0.00},"has_shortfall":false},{"month":"2026-03","is_closed":true,"own":{"revenue":846.41,"fuel_cost":0.00,"expenses":8000.00,"accrued":0.00,"profit":-7153.59,"fuel_tonnes":0.000,"short_tonnes":0.000,"short_cost":0.00},"corrections":{"revenue":0.00,"fuel_cost":0.00,"expenses":0.00,"accrued":0.00,"profit":0.00,"fuel_tonnes":0.000,"short_tonnes":0.000,"short_cost":0.00},"total":{"revenue":846.41,"fuel_cost":0.00,"expenses":8000.00,"accrued":0.00,"profit":-7153.59,"fuel_tonnes":0.000,"short_tonnes":0.000,"short_cost":0.00},"has_shortfall":false},{"month":"2026-04","is_closed":true,"own":{"revenue":273.04,"fuel_cost":0.00,"expenses":100.00,"accrued":100.00,"profit":173.04,"fuel_tonnes":0.000,"short_tonnes":0.000,"short_cost":0.00},"corrections":{"revenue":0.00,"fuel_cost":0.00,"expenses":0.00,"accrued":0.00,"profit":0.00,"fuel_tonnes":0.000,"short_tonnes":0.000,"short_cost":0.00},"total":{"revenue":273.04,"fuel_cost":0.00,"expenses":100.00,"accrued":100.00,"profit":173.04,"fuel_tonnes":0.000,"short_tonnes":0.000,"short_cost":0.00},"has_shortfall":false}],"to_date":{"revenue":200000.00,"fuel_cost":0.00,"expenses":8100.00,"accrued":100.00,"profit":191900.00,"fuel_tonnes":0.000,"short_tonnes":0.000,"short_cost":0.00}}
