
576064787 50460 109 2 4763
