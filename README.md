# Furniture Shipment Amendments

A command that reassigns furniture sets when production slips or a container is lost from a booking.
