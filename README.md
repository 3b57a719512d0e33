# Retrofit Rebate Reservation Office

An HTTP service that shares out a limited fund for home insulation. SPEC.md has its routes and rules.
