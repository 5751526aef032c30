# Onboarding a customer, in a dozen steps.
workflow onboarding limit 10m grace 30s {
  do check_identity takes 3s retry 2 wait 5s
    undo nothing
  do create_account
    undo delete_account

  parallel setup {
    scope billing {
      do create_customer
        undo delete_customer
      do charge_card takes 4s timeout 20s retry 2 wait 2s backoff 2
        undo refund_card takes 2s retry 1 wait 10s
    }

    # If this fails, it's resumed once from the step that failed.
    scope hosting limit 3m grace 1m retry 1 wait 15s {
      do create_database takes 20s
        undo drop_database takes 5s
      do deploy_site takes 30s
        undo remove_site takes 3s
      do add_dns_record
        undo remove_dns_record
    }
  }

  # The customer can do without this.
  scope welcome_gift optional {
    do reserve_mug
      undo release_mug
    do book_courier
      undo cancel_courier
  }

  do activate_plan
    undo deactivate_plan
  do countersign_contract
    undo manually
  do send_welcome
    undo send_apology
}
